// What the screens share.
import avatar { Avatar }
import icons { Icon }
import router
import widgets/dialog
import widgets/toasts
import widgets/tooltips
import ../../src/account
import ../../src/plans
import ./sign_in { SignInAgain }

// Goes around every screen.
pub view Layout(children: view()) {
  <title>"Studentships"</title>
  if Server.session_ended { <SignInAgain/> }

  // An invisible screen keeps its typing and its scroll position.
  <div class.signed-out={Server.session_ended}>children()</div>
  <dialog.ConfirmDialog/>
  <toasts.ToastList/>
  <tooltips.Tooltips/>

  // The last title wins, and the screen's may be private.
  if Server.session_ended { <title>"Sign in again"</title> }
}

// Goes around the screens that need no account.
pub view Doorway(children: view()) {
  <div class="doorway">
    <aside>
      <Icon name={icons.waves}/>
      <p class="name">"Studentships"</p>
      <p>"Piece together every year of a promising student's support, one pledge at a time."</p>
    </aside>
    <main class="stack">children()</main>
  </div>
}

// Goes around the screens of someone who is signed in.
pub view Shell(children: view()) in Layout {
  live me = await Server.account.me()
  live awaiting = await Server.plans.count_awaiting()
  live section = Text(router.segments().first() else "applicants")

  task live { await Server.follow_changes() }

  <div class="shell">
    <header>
      <a class="brand" href="/"><Icon name={icons.waves}/>"Studentships"</a>
      <nav>
        <NavLink href="/" is_current={@section == "applicants"}>
          <Icon name={icons.graduation_cap}/>"Applicants"
        </NavLink>
        <NavLink href="/tied-up" is_current={@section == "tied-up"}>
          <Icon name={icons.puzzle}/>"Tied-up money"
        </NavLink>
        if @me.role is :administrator {
          <NavLink href="/funds" is_current={@section == "funds"}>
            <Icon name={icons.wallet}/>"Funds"
          </NavLink>
          <NavLink href="/people" is_current={@section == "people"}>
            <Icon name={icons.users}/>"People"
          </NavLink>
        } else {
          <NavLink href="/my-funds" is_current={@section == "my-funds"}>
            <Icon name={icons.wallet}/>"My funds"
          </NavLink>
        }
      </nav>
      <div class="row">
        <a class="person" href="/account" aria-label="Your account">
          <Avatar name={@me.name}/><span class="own-name">{@me.name}</span>
        </a>
        <button class="ghost" on.click={Server.sign_out("/")}>"Sign out"</button>
      </div>
    </header>
    <main class="flow">
      if @awaiting > 0 {
        <a class="awaiting" href="/tied-up/awaiting">
          <Icon name={icons.handshake}/>
          "{@awaiting.with_noun("plan awaits", "plans await")} your answer"
          <Icon name={icons.arrow_right}/>
        </a>
      }
      children()
    </main>
  </div>
}

view NavLink(is_current: Bool, children: view(), ...a) {
  <a aria-current={if is_current { "page" }} ...>
    children()
  </a>
}

// An input and its label. If what's typed is refused, Stet puts the reason after the label, inside
// the div.
pub view Field(label: Str, ...input) {<div><label>{label} <input .../></label></div>}

pub view PersonName(name: Str) {
  <span class="person">
    <Avatar name={name} aria-hidden="true"/><span class="name">{name}</span>
  </span>
}
