@import "stet/look";

@palette { color: #5b3fd1 }

:root { --radius: 0.7rem; --font-size: 0.9375rem }

/* With break-word, a long link would still widen any grid or row that it's in. */
body { overflow-wrap: anywhere }
[role=option] { white-space: normal }

main.flow > .stack { --gap: 0.75rem; margin-top: 2rem }

/* These space what's in them with a gap, so the look's margins would be counted twice. */
:is(.grow, .application-status, .advice, .link-group, .order, .spoilers, .stack) > :is(h2, h3, p, hgroup, ul, ol) { margin-block: 0 }

/* A dialog would otherwise take after the table cell that it's drawn in. */
td dialog { white-space: normal; text-align: start }

/* A wide table's cells don't wrap, so one long name would push the other columns out of view. */
@media (width > 48rem) {
  td .typed { display: block; width: max-content; max-width: 16rem; white-space: normal }
  td.wrap:not(:empty) { min-width: 10rem }
}

/* Someone's name only gets the room that the rest of the top bar leaves. */
.shell > header > nav { flex: none }
.shell > header > .account { flex: 1 1 0; justify-content: end; min-width: 5rem }
.account-link { display: flex; align-items: center; gap: 0.5rem; min-width: 0; color: inherit; text-decoration: none }
.account-link .wide-only { overflow: hidden; text-overflow: ellipsis }

/* A tablet has no room for the icons of a researcher's four links, or an admin's five. */
@media (48rem < width <= 60rem) {
  .shell > header:has(nav a:nth-child(4)) { column-gap: 0.5rem; padding-inline: 1rem }
  .shell nav:has(a:nth-child(4)) svg { display: none }
}

.short-form { max-width: 28rem }
.pairs { display: grid; grid-template-columns: repeat(2, minmax(0, 1fr)); gap: 0.75rem }

.sign-in { width: 100%; max-width: 24rem; margin-inline: auto }
.signed-out { visibility: hidden }
.sign-in-again { width: 26rem; border: 0; background: none; box-shadow: none }
.sign-in-again[open] { display: grid; gap: 1rem }
.sign-in-again > .row { order: -1 }
.sign-in-again::backdrop { background: var(--background) }
fieldset[name=code] { display: contents }

/* Several screens list studies as a swatch, a title and what there is to do about each. */
.study-rows { display: grid; gap: 0.75rem; margin-bottom: 0; padding: 0; list-style: none }
.study-rows:empty { display: none }
.study-rows > li { display: flex; flex-wrap: wrap; align-items: center; gap: 0.75rem 1rem; margin: 0; padding: 1rem }
.study-rows :is(h2, h3) { font-size: 1.05rem }
.study-rows :is(h2, h3) a { color: inherit; text-decoration: none }
.study-rows :is(h2, h3) a:hover { text-decoration: underline }
.study-rows .grow { display: grid; flex: 1 1 13rem; gap: 0.2rem; min-width: 0 }
.swatch { flex: none; align-self: start; width: 3.25rem; height: 3.25rem; border-radius: var(--radius) }

.halves { display: grid; grid-template-columns: minmax(0, 1fr); align-items: start; gap: 2rem }
@media (min-width: 56rem) { .halves { grid-template-columns: minmax(0, 3fr) minmax(0, 2fr) } }

.application-status { display: grid; gap: 0.2rem }
.application-status p { max-width: none }
.application-status:empty { display: none }

.chips { display: flex; flex-wrap: wrap; gap: 0.4rem; margin: 0; padding: 0; list-style: none }
.chips li { margin: 0 }
.chips a { display: block; padding: 0.2rem 0.7rem; border: 1px solid var(--border); border-radius: 1rem; background: var(--card); color: inherit; text-decoration: none }
.chips a:hover { border-color: var(--ring) }

.caution { display: flex; gap: 0.4rem; font-size: 0.925em }
.caution svg { flex: none; margin-top: 0.2em }

.shell nav a { position: relative }
.count { min-width: 1.25rem; padding: 0 0.35rem; border-radius: 1rem; background: var(--primary); color: var(--primary-foreground); font-size: 0.75rem; font-weight: 600; line-height: 1.25rem; text-align: center }
@media (max-width: 40rem) { .count { position: absolute; inset-block-start: 0; inset-inline-start: calc(50% + 0.5rem) } }
.count.urgent { background: var(--destructive-fill); color: var(--destructive-foreground) }
