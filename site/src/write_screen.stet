// Where a runner adds notes. The address names one version of the course, so the legs can't change
// under what's being typed, even through a reload.
import drafts
import editing { Draft }
import router
import widgets/toasts
import ../../share/note { Writing }
import ../../share/road { Km, km }
import ../../src/briefings { WritingPage }
import ../../src/notes
import ./layout { Shell }
import ./note_fields { NoteFields }

view WriteScreen(
  version_id: Text,
  number: Int,
  from: Km? = none,
  to: Km? = none,
) at "/write/{version_id}/{number}" in Shell {
  live page = await Server.briefings.for_writing(version_id, number)
  var draft = Draft<Writing>.blank().preset((edit new) => {
    if from is some(start) { new.from.set(start) }
    new.to.set(to)
  })

  (year, leg) = (@page.edition.year, @page.briefing.leg)

  <title>"Add notes"</title>
  <nav>
    if @page.leg_now is none {
      <a href="/">"Back to the course"</a>
    } else {
      <a href="/course/{year}/legs/{number}">"Back to the briefing"</a>
    }
  </nav>
  <hgroup>
    <h1>"Add notes to leg {number}, {year}"</h1>
    <p>"{leg.ends()}, {km(leg.length())}. Give the distances as your watch showed them."</p>
  </hgroup>
  <Warning page={@page}/>
  <form
    class="card full"
    edits={edit @draft}
    key={1}
    on.submit={
      _ = await Server.notes.add(version_id, number, form)
      form.reset()
      router.replace("/write/{version_id}/{number}")
      toasts.show("Your note is in the notebook.", kind: :success)
    }
  >
    <NoteFields page={@page} draft={edit @draft}/>
    <drafts.Autosave name="note"/>
    <footer><button class="primary" disabled={not @page.may_write}>"Save note"</button></footer>
  </form>
}

view Warning(page: WritingPage) {
  leg = page.briefing.leg

  if not page.may_write {
    <p class="alert warning" role="alert">
      "You aren't down for this leg, so you can't write on it."
    </p>
  } else if not (page.leg_now is some(now) and now.route().is_same_way(leg.route())) {
    <p class="alert warning" role="alert">
      "The coach has changed this leg. Go on measuring from {leg.start_name}, as it's shown here, and your note will land in the right place."
    </p>
  }
}
