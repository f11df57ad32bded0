// What the screens share.
import avatar { Avatar }
import drafts
import icons { Icon }
import router
import widgets/dialog
import widgets/toasts
import ../../src/account
import ../../src/lab
import ./sign_in { SignInAgain }

// Goes around every screen.
pub view Layout(children: view()) {
  <title>"Which Sample Next"</title>
  if Server.session_ended { <SignInAgain/> }

  // An invisible screen keeps its typing and its scroll position.
  <div class.signed-out={Server.session_ended}>children()</div>
  <dialog.ConfirmDialog/>
  <toasts.ToastList/>

  // The last title wins, and the screen's may be private.
  if Server.session_ended { <title>"Sign in again"</title> }
}

// Goes around the screens that need no account.
pub view Plain(children: view()) in Layout { <main class="flow narrow">children()</main> }

// Goes around the screens that need an account.
pub view Shell(children: view()) in Layout {
  live name = await Server.account.my_name()
  live is_lab = await Server.account.is_staff()

  // A teammate's order, or a result from the lab, then shows without a reload.
  task live { await Server.follow_changes() }

  <div class="shell">
    <header>
      <a class="brand" href="/"><Icon name={icons.microscope}/>"Which Sample Next"</a>
      <nav>
        <a href="/" aria-current={current_if("wells")}><Icon name={icons.layers}/>"Wells"</a>
        if @is_lab {
          <QueueLink/>
          <a href="/teams" aria-current={current_if("teams")}>
            <Icon name={icons.hard_hat}/>"Teams"
          </a>
          <a href="/people" aria-current={current_if("people")}>
            <Icon name={icons.users}/>"People"
          </a>
        }
      </nav>
      <div class="row">
        <a class="button ghost" href="/account" aria-label="Your account">
          <Avatar name={@name}/>
          <span class="wide-only">{@name}</span>
        </a>
        <button
          class="ghost icon"
          aria-label="Sign out"
          title="Sign out"
          on.click={Server.sign_out("/")}
        >
          <Icon name={icons.log_out}/>
        </button>
      </div>
    </header>
    <main class="flow">children() <drafts.UnsavedDrafts/></main>
  </div>
}

view QueueLink() {
  live queue = Server.lab.queue()

  <a href="/queue" aria-current={current_if("queue")}>
    <Icon name={icons.inbox}/>"Queue"
    if @queue is some(waiting) and not waiting.is_empty() {
      <span class="badge wide-only">"{waiting.size}"</span>
    }
  </a>
}

fn current_if(section: Str) -> Literal? {
  if (router.segments().first() else "wells") == section { "page" } else { none }
}

// An input and its label. If what's typed is refused, Stet puts the reason after the label, inside
// the div.
pub view Field(label: Str, ...input) {<div><label>{label} <input .../></label></div>}
