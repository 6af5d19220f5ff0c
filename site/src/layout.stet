// What the screens share.
import avatar { Avatar }
import icons { Icon }
import router
import widgets/dialog
import widgets/toasts
import ../../src/account
import ../../src/attention
import ./sign_in { SignInAgain }

// Goes around every screen, including the sign-in form.
pub view Layout(children: view()) {
  <title>"Which Study First"</title>
  if Server.session_ended { <SignInAgain/> }

  // An invisible screen keeps its typing and its scroll position.
  <div class.signed-out={Server.session_ended}>children()</div>
  <dialog.ConfirmDialog/>
  <toasts.ToastList/>

  // The last title wins, and the screen's may be private.
  if Server.session_ended { <title>"Sign in again"</title> }
}

// Goes around the screens that a visitor may open.
pub view Plain(children: view()) in Layout { <main class="flow narrow">children()</main> }

// Goes around the screens that need an account.
pub view Shell(children: view()) in Layout {
  live me = await Server.account.me()
  live counts = await Server.attention.counts()

  // This shows what other people have done meanwhile.
  task live { await Server.follow_changes() }

  <div class="shell">
    <header>
      <a class="brand" href="/"><Icon name={icons.rectangle_goggles}/>"Which Study First"</a>
      <nav>
        <NavLink href="/" section="studies" icon={icons.layout_grid} label="Studies"/>
        <NavLink href="/plan" section="plan" icon={icons.list_ordered} label="My plan">
          if @counts.has_loop {
            <span class="count urgent">"Loop"</span>
          } else {
            <Count of={@counts.planned}/>
          }
        </NavLink>
        <NavLink
          href="/sessions"
          section="sessions"
          icon={icons.calendar_check}
          label="My sessions"
        />
        if @me.role is not :volunteer {
          <NavLink href="/lab" section="lab" icon={icons.flask_conical} label="My lab">
            <Count of={@counts.waiting_applicants}/>
          </NavLink>
        }
        if @me.role is :admin {
          <NavLink href="/people" section="people" icon={icons.users} label="People"/>
        }
      </nav>
      <div class="row account">
        <a href="/account" class="account-link" aria-label="Your account">
          <Avatar name={@me.name}/>
          <span class="wide-only">{@me.name}</span>
        </a>
        <button
          class="ghost icon"
          aria-label="Sign out"
          title="Sign out"
          on.click={Server.sign_out("/")}
        >
          <Icon name={icons.log_out}/>
        </button>
      </div>
    </header>
    <main class="flow">children()</main>
  </div>
}

// `section` is the first segment of the addresses that the link stands for.
view NavLink(section: Str, icon: icons.Drawing, label: Str, children: view(), ...a) {
  live is_current = (router.segments().first() else "studies") == section

  <a aria-current={if @is_current { "page" }} ...>
    <Icon name={icon}/>
    {label}
    children()
  </a>
}

view Count(of: Int) {
  if of > 0 { <span class="count">"{of}"</span> }
}

// An input and its label. If what's typed is refused, Stet puts the reason after the label, inside
// the div.
pub view Field(label: Str, ...input) {<div><label>{label} <input .../></label></div>}
