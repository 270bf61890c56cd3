// The frames that go around the screens.
import avatar { Avatar }
import drafts
import icons { Icon }
import router
import widgets/dialog
import widgets/toasts
import widgets/tooltips
import ../../src/account
import ./sign_in { SignInAgain }

// Goes around every screen.
pub view Layout(children: view()) {
  <title>"Produce Codes That Matter"</title>
  if Server.session_ended { <SignInAgain/> }

  // An invisible screen keeps its typing and its scroll position.
  <div class.signed-out={Server.session_ended}>
    children()
    <dialog.ConfirmDialog/>
    <toasts.ToastList class.at-top={router.segments() == ["produce", "season"]}/>
    <tooltips.Tooltips/>
  </div>

  // The last title wins, and the screen's may be private.
  if Server.session_ended { <title>"Sign in again"</title> }
}

// Goes around the screens that need no account.
pub view Doorway(children: view()) in Layout {
  <main class="flow narrow doorway">children()</main>
}

// Goes around the screens that need an account.
pub view Shell(children: view()) in Layout {
  live name = await Server.account.my_name()
  live is_supervisor = await Server.account.is_supervisor()

  // New counts and new answers show on every open screen.
  task live { await Server.follow_changes() }

  <div class="shell">
    <header>
      <a class="brand" href="/"><Icon name={icons.carrot}/>"Produce Codes"</a>
      <nav>
        <NavLink href="/" section=""><Icon name={icons.calculator}/>"Practice"</NavLink>
        <NavLink href="/progress" section="progress">
          <Icon name={icons.sprout}/>"My progress"
        </NavLink>
        if @is_supervisor {
          <NavLink href="/team" section="team"><Icon name={icons.users}/>"Team"</NavLink>
          <NavLink href="/produce" section="produce"><Icon name={icons.apple}/>"Produce"</NavLink>
          <NavLink href="/people" section="people"><Icon name={icons.user_plus}/>"People"</NavLink>
        }
      </nav>
      <div class="row">
        <a class="account-link" href="/account" aria-label="Your account">
          <Avatar name={@name}/>
          <span class="wide-only">{@name}</span>
        </a>
        <button class="ghost small" on.click={Server.sign_out("/")}>"Sign out"</button>
      </div>
    </header>
    <drafts.UnsavedDrafts/>
    children()
  </div>
}

// The server refuses a cashier's changes anyway. This keeps them from being offered any.
pub view SupervisorShell(children: view()) in Shell {
  live is_supervisor = await Server.account.is_supervisor()

  if @is_supervisor {
    children()
  } else {
    <main class="flow narrow">
      <h1>"This screen is for supervisors."</h1>
      <a href="/">"Go to practice"</a>
    </main>
  }
}

// `section` is the first part of the addresses for which the link is marked as current.
view NavLink(section: Str, children: view(), ...a) {
  <a aria-current={if (router.segments().first() else "") == section { "page" }} ...>
    children()
  </a>
}

// An input and its label. If what's typed is refused, Stet puts the reason after the label, inside
// the div.
pub view Field(label: Str, ...input) {<div><label>{label} <input .../></label></div>}
