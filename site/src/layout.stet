// What the screens share.
import avatar { Avatar }
import icons { Icon }
import router
import widgets/dialog
import widgets/toasts
import ../../src/account
import ./sign_in { SignInAgain }
import ./visit_saving { UnsavedVisits }

pub const app_name = "Fiber Down the Gravel Road"

// Goes around every screen.
pub view Layout(children: view()) {
  <title>{app_name}</title>
  if Server.session_ended { <SignInAgain/> }

  // An invisible screen keeps its typing and its scroll position.
  <div class.signed-out={Server.session_ended}>children()</div>

  // A notice may name a household, so it waits while nobody is signed in.
  if not Server.session_ended {
    <toasts.ToastList/>
    <UnsavedVisits/>
  }

  // The last title wins, and the screen's may be private.
  if Server.session_ended { <title>"Sign in again"</title> }
}

// Frames what a visitor can see.
pub view Porch(children: view()) {
  <main class="flow narrow porch">
    <hgroup class="masthead">
      <Icon name={icons.cable}/>
      <strong>{app_name}</strong>
      <p>"The cooperative's signup book"</p>
    </hgroup>
    children()
  </main>
}

pub view VisitorLayout(children: view()) in Layout { <Porch>children()</Porch> }

// Goes around the screens that need an account.
pub view Shell(children: view()) in Layout {
  live name = await Server.account.my_name()
  live is_manager = await Server.account.is_manager()

  task live { await Server.follow_changes() }

  <div class="shell">
    <header>
      <a class="brand" href="/"><Icon name={icons.cable}/>{app_name}</a>
      <Sections is_manager={@is_manager}/>
      <div class="row">
        <a href="/account" aria-label="Your account" title={@name}><Avatar name={@name}/></a>
        <button
          class="ghost icon"
          aria-label="Sign out"
          title="Sign out"
          on.click={Server.sign_out("/")}
        >
          <Icon name={icons.log_out}/>
        </button>
      </div>
    </header>
    children()
  </div>
  <dialog.ConfirmDialog/>
}

view Sections(is_manager: Bool) {
  live section: Text = router.segments().first() else "roads"

  <nav>
    <a href="/" aria-current={if @section == "roads" { "page" }}>
      <Icon name={icons.route}/>"Roads"
    </a>
    <a href="/doors" aria-current={if @section == "doors" { "page" }}>
      <Icon name={icons.door_open}/>"Doors"
    </a>
    <a href="/approvals" aria-current={if @section == "approvals" { "page" }}>
      <Icon name={icons.stamp}/>"Approvals"
    </a>
    if is_manager {
      <a href="/people" aria-current={if @section == "people" { "page" }}>
        <Icon name={icons.users}/>"People"
      </a>
    }
  </nav>
}

// An input and its label. If what's typed is refused, Stet puts the reason after the label, inside
// the div.
pub view Field(label: Str, hint: Str = "", ...input) {
  <div>
    <label>{label} <input .../></label>
    if not hint.is_empty() { <small class="hint muted">{hint}</small> }
  </div>
}

// The buttons at the end of a form in a dialog.
pub view FormButtons(submit: Str, is_disabled: Bool = false, on.dismiss) {
  <footer>
    <button type="button" on.click={on.dismiss()}>"Cancel"</button>
    <button class="primary" disabled={is_disabled}>{submit}</button>
  </footer>
}

// Goes in a form, to say how the book has changed since the form took its copy. Showing the latest
// clears any refusal, which was of the old copy, and what was typed, since someone else may have
// made that very correction.
pub view OutOfDate(has_latest: Bool, on.refresh, children: view()) {
  <div class="alert warning" role="alert">
    <div>children()</div>
    if has_latest {
      <button
        type="button"
        class="small end"
        on.click={
          form.reset()
          on.refresh()
        }
      >
        "Show the latest"
      </button>
    }
  </div>
}
