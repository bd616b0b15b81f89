// The frame around the screens, and the small parts that they share.
import avatar { Avatar }
import icons { Icon }
import router
import widgets/dialog
import widgets/toasts
import ../../src/account
import ./sign_in { SignInAgain }

// Goes around every screen, including the sign-in form.
pub view Layout(children: view()) {
  <title>"Who Passed Us in Line"</title>
  if Server.session_ended { <SignInAgain/> }

  // An invisible screen keeps its typing and its scroll position.
  <div class.signed-out={Server.session_ended}>children()</div>
  <dialog.ConfirmDialog/>
  <toasts.ToastList/>

  // The last title wins, and the screen's may be private.
  if Server.session_ended { <title>"Sign in again"</title> }
}

// Goes around the screens that a visitor may use.
pub view Plain(children: view()) in Layout { <main class="flow narrow">children()</main> }

// Goes around the screens that need an account.
pub view Shell(children: view()) in Layout {
  live me = await Server.account.me()

  // The evidence holds still while it's read or printed, and is costly to count again and again.
  task live {
    run while current_if("evidence") is none

    await Server.follow_changes()
  }

  <div class="shell">
    <header>
      <a class="brand" href="/"><Icon name={icons.container}/>"Who Passed Us"</a>
      <nav aria-label="Main">
        <a href="/" aria-current={current_if("")}><Icon name={icons.truck}/>"My trips"</a>
        <a href="/line" aria-current={current_if("line")}><Icon name={icons.shuffle}/>"The line"</a>
        <a href="/evidence" aria-current={current_if("evidence")}>
          <Icon name={icons.chart_column}/>"Evidence"
        </a>
        if @me.role is :secretary {
          <a href="/office/trips" aria-current={current_if("office")}>
            <Icon name={icons.clipboard_list}/>
            "Office"
          </a>
        }
      </nav>
      <a class="row account-link" href="/account" aria-label="Your account">
        <Avatar name={@me.name}/>
        <span class="wide-only">{@me.name}</span>
      </a>
    </header>
    <main class="flow">children()</main>
  </div>
}

fn current_if(section: Str) -> Literal? {
  if (router.segments().first() else "") == section { "page" } else { none }
}

// An input and its label. If what's typed is refused, Stet puts the reason after the label, inside
// the div.
pub view Field(label: Str, ...input) {<div><label>{label} <input .../></label></div>}
