// What the screens share.
import avatar { Avatar }
import drafts
import icons { Icon }
import router
import widgets/dialog
import widgets/toasts
import widgets/tooltips
import ../../src/account
import ./sign_in { SignInAgain }

// Goes around every screen.
pub view Layout(children: view()) {
  <title>"Relay Course Notebook"</title>
  if Server.session_ended { <SignInAgain/> }

  // An invisible screen keeps its typing and its scroll position.
  <div class.signed-out={Server.session_ended}>children()</div>
  <dialog.ConfirmDialog/>
  <toasts.ToastList/>
  <tooltips.Tooltips/>

  // The last title wins, and the screen's may be private.
  if Server.session_ended { <title>"Sign in again"</title> }
}

pub view VisitorLayout(children: view()) in Layout {
  <main class="flow narrow">children()</main>
}

// Goes around the screens that need an account.
pub view Shell(children: view()) in Layout {
  live me = await Server.account.me()

  task live { await Server.follow_changes() }

  <div class="shell">
    <header>
      <a class="brand" href="/"><Icon name={icons.route}/>"Course Notebook"</a>
      <nav>
        <NavLink href="/" sections={["", "course", "write"]}>
          <Icon name={icons.map}/>"Course"
        </NavLink>
        <NavLink href="/notes" sections={["notes"]}>
          <Icon name={icons.notebook_text}/>"Notebook"
        </NavLink>
        <NavLink href="/years" sections={["years"]}><Icon name={icons.calendar}/>"Years"</NavLink>
        if @me.is_staff {
          <NavLink href="/people" sections={["people"]}><Icon name={icons.users}/>"People"</NavLink>
        }
      </nav>
      <div class="row">
        <a class="button ghost" href="/account" aria-label="Your account">
          <Avatar name={@me.name}/>
          <span class="wide-only">{@me.name}</span>
        </a>
        <button class="ghost" on.click={Server.sign_out("/")}>"Sign out"</button>
      </div>
    </header>
    <main class="flow">
      <DraftsElsewhere/>
      children()
      <drafts.UnsavedDrafts/>
    </main>
  </div>
}

// A draft is kept under its form's address. A note's names a version of the course, so once that
// has been replaced, this is the only link to it.
view DraftsElsewhere() {
  for draft in drafts.on_other_screens() key draft.id {
    address = Href.on_this_site(draft.path) else panic("a draft's path is on this site")
    <p class="alert screen-only">
      <span>"You have unsaved work. " <a href={address}>"Finish {work_at(draft.path)}"</a></span>
    </p>
  }
}

fn work_at(path: Str) -> Text {
  if path.starts_with("/years/") { return "the course" }
  if path.ends_with("/lineup") { "the lineup" } else { "your note" }
}

// The link is marked as current while the address begins with one of `sections`.
view NavLink(sections: [Str], children: view(), ...a) {
  live section: Text = router.segments().first() else ""

  <a aria-current={if sections.has(@section) { "page" }} ...>
    children()
  </a>
}

// An input and its label. If what's typed is refused, Stet puts the reason after the label, inside
// the div.
pub view Field(label: Str, ...input) {<div><label>{label} <input .../></label></div>}
