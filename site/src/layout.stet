// What the screens share.
import avatar { Avatar }
import icons { Icon }
import router
import widgets/dialog
import widgets/toasts
import widgets/tooltips
import ../../src/account
import ./sign_in { SignInAgain }

// Goes around every screen, including those for signing in.
pub view Layout(children: view()) {
  <title>"Who Wore Out the Cymbal"</title>
  if Server.session_ended { <SignInAgain/> }

  // An invisible screen keeps its typing and its scroll position.
  <div class.signed-out={Server.session_ended}>children()</div>

  // The last title wins, and the screen's may be private.
  if Server.session_ended { <title>"Sign in again"</title> }
}

// Goes around the screens for choosing a password.
pub view Doorway(children: view()) in Layout { <main class="stack doorway">children()</main> }

// Goes around the screens that need an account.
pub view Shell(children: view()) in Layout {
  live me = await Server.account.me()
  live section = router.segments().first() else "kit"

  task live { await Server.follow_changes() }

  <div class="shell">
    <header>
      <a class="brand" href="/"><Icon name={icons.drum}/>"Who Wore Out the Cymbal"</a>
      <nav>
        <SectionLink to="/" is_open={@section is "kit" | "new-piece"}>
          <Icon name={icons.drum}/>"Kit"
        </SectionLink>
        <SectionLink to="/sessions" is_open={@section is "sessions" | "log"}>
          <Icon name={icons.timer}/>"Sessions"
        </SectionLink>
        <SectionLink to="/charges" is_open={@section == "charges"}>
          <Icon name={icons.receipt}/>"Charges"
        </SectionLink>
        if @me.is_keeper {
          <SectionLink to="/room" is_open={@section == "room"}>
            <Icon name={icons.users}/>"Room"
          </SectionLink>
        }
      </nav>
      <div class="row">
        <a class="account-link" href="/account" aria-label="Your account">
          <Avatar name={@me.name}/>
        </a>
        <button class="ghost icon" aria-label="Sign out" on.click={Server.sign_out("/")}>
          <Icon name={icons.log_out}/>
        </button>
      </div>
    </header>
    <main class="flow">children()</main>
  </div>
  <dialog.ConfirmDialog/>
  <toasts.ToastList/>
  <tooltips.Tooltips/>
}

view SectionLink(to: Href, is_open: Bool, children: view()) {
  <a href={to} aria-current={if is_open { "page" }}>
    children()
  </a>
}

// An input and its label. If what's typed is refused, Stet puts the reason after the label, inside
// the div.
pub view Field(label: Str, ...input) {<div><label>{label} <input .../></label></div>}

// Cancel resets the form, or what was typed would come back.
pub view FormButtons(accept: Str, on.cancel) {
  <footer>
    <button
      type="button"
      class="ghost"
      on.click={
        form.reset()
        on.cancel()
      }
    >
      "Cancel"
    </button>
    <button class="primary">{accept}</button>
  </footer>
}

// One figure in a `<dl class="stats">`.
pub view Stat(label: Str, value: Str, hint: Str) {
  <div><dt>{label}</dt><dd>{value}</dd><dd>{hint}</dd></div>
}

pub view LogButton() {
  <a class="button primary" href="/log"><Icon name={icons.plus}/>"Log a session"</a>
}
