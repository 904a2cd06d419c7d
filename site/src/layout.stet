// What the screens share.
import avatar { Avatar }
import drafts
import icons { Icon }
import router
import widgets/dialog
import widgets/toasts
import ../../share/isolation { isolated }
import ../../src/account
import ../../src/checks
import ./isolated_view { Isolated }
import ./sign_in { SignInAgain }

// Goes around every screen.
pub view Layout(children: view()) {
  <title>"Did My Signing Land"</title>
  if Server.session_ended { <SignInAgain/> }

  // An invisible screen keeps its typing and its scroll position.
  <div class.signed-out={Server.session_ended}>children()</div>
  <dialog.ConfirmDialog/>
  <toasts.ToastList/>

  // The last title wins, and the screen's may be private.
  if Server.session_ended { <title>"Sign in again"</title> }
}

// Goes around the screens that a visitor can open.
pub view Doorway(children: view()) in Layout {
  <main class="flow narrow doorway">
    <Brand/>
    children()
  </main>
}

// Goes around the screens that need an account.
pub view Shell(children: view()) in Layout {
  live me = await Server.account.me()

  task live { await Server.follow_changes() }

  <div class="shell">
    <header>
      <Brand/>
      <nav aria-label="Main">
        if @me.role is :pupil {
          <NavLink section="play" icon={icons.hand} label="Play"/>
          <NavLink section="results" icon={icons.star} label="My results"/>
        } else {
          <NavLink section="classes" icon={icons.users} label="Classes"/>
          <NavLink section="sets" icon={icons.layout_grid} label="Message sets"/>
        }
        if @me.role is :admin {
          <NavLink section="teachers" icon={icons.graduation_cap} label="Teachers"/>
        }
      </nav>
      <div class="row">
        <a class="me" href="/account" aria-label="Your account">
          <Avatar name={@me.name}/>
          <span class="wide-only"><Isolated text={@me.name}/></span>
        </a>
        <button
          class="ghost icon"
          aria-label="Sign out"
          title="Sign out"
          on.click={Server.sign_out("/")}
        >
          <Icon name={icons.log_out}/>
        </button>
      </div>
    </header>
    <main class="flow">
      <drafts.UnsavedDrafts/>
      if @me.role is not :pupil { <OpenChecks/> }
      children()
    </main>
  </div>
}

// This may be on the wall, so it says nothing of how a check is going.
view OpenChecks() {
  live open = Server.checks.open()

  for check in (@open else []) if router.segments().last() != check.id {
    <a class="banner" href="/checks/{check.id}">
      <Icon name={icons.clipboard_check}/>"Back to your check with {isolated(check.pupil)}"
    </a>
  }
}

view NavLink(section: Str, icon: icons.Drawing, label: Str) {
  <a href="/{section}" aria-current={if router.segments().first() == section { "page" }}>
    <Icon name={icon}/>
    {label}
  </a>
}

pub view Brand() {
  <a class="brand" href="/"><Icon name={icons.hand}/>"Did My Signing Land"</a>
}

// An input and its label. If what's typed is refused, Stet puts the reason after the label, inside
// the div.
pub view Field(label: Str, ...input) {<div><label>{label} <input .../></label></div>}
