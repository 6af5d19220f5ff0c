@import "stet/look";

@palette { color: #5b3fd1 }

:root { --radius: 0.7rem; --font-size: 0.9375rem }

main { overflow-wrap: anywhere }
.account-link { display: flex; align-items: center; gap: 0.5rem; color: inherit; text-decoration: none }
.short-form { max-width: 28rem }

.sign-in { width: 100%; max-width: 24rem; margin-inline: auto }
.signed-out { visibility: hidden }
.sign-in-again { width: 26rem; border: 0; background: none; box-shadow: none }
.sign-in-again[open] { display: grid; gap: 1rem }
.sign-in-again > .row { order: -1 }
.sign-in-again::backdrop { background: var(--background) }
fieldset[name=code] { display: contents }
