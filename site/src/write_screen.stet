// Where a runner adds notes. The address names one version of the course, so the legs can't change
// under what's being typed, even through a reload.
import drafts
import editing { Draft }
import router
import widgets/toasts
import ../../share/leg_now { LegNow }
import ../../share/note { Writing }
import ../../share/road { Km, km, span }
import ../../src/briefings { WritingPage }
import ../../src/notes
import ./layout { Shell }
import ./note_fields { NoteFields }

view WriteScreen(
  version_id: Text,
  number: Int,
  from: Km? = none,
  to: Km? = none,
) at "/write/{version_id}/{number}" in Shell {
  live page = await Server.briefings.for_writing(version_id, number)
  var draft = Draft<Writing>.blank().preset((edit new) => {
    if from is some(start) { new.from.set(start) }
    new.to.set(to)
  })

  (year, leg) = (@page.edition.year, @page.briefing.leg)
  now = LegNow(leg, @page.edition_now)

  <title>"Add notes"</title>
  <nav>
    if now is :gone {
      <a href="/">"Back to the course"</a>
    } else {
      <a href="/course/{year}/legs/{number}">"Back to the briefing"</a>
    }
  </nav>
  <hgroup>
    <h1>"Add notes to leg {number}, {year}"</h1>
    <p>"{leg.ends()}, {km(leg.length())}. Give the distances as your watch showed them."</p>
  </hgroup>
  <Warning page={@page} now={now}/>
  <form
    class="card full"
    edits={edit @draft}
    key={1}
    on.submit={
      _ = await Server.notes.add(version_id, number, form)
      form.reset()
      router.replace("/write/{version_id}/{number}")
      toasts.show("Your note is in the notebook.", kind: :success)
    }
  >
    <NoteFields page={@page} draft={edit @draft}/>
    <drafts.Autosave name="note"/>
    <footer><button class="primary" disabled={not @page.may_write}>"Save note"</button></footer>
  </form>
}

view Warning(page: WritingPage, now: LegNow) {
  leg = page.briefing.leg

  if not page.may_write {
    <p class="alert warning" role="alert">
      "You aren't down for this leg, so you can't write on it."
    </p>
  } else if now is not :unchanged {
    <div class="alert warning" role="alert">
      <div class="stack">
        <p>
          "The coach has changed this leg. This form still saves to the leg that it shows, measured from {leg.start_name}."
        </p>
        if page.may_measure_again and now is :corrected(edition, corrected) {
          <p>
            "That's road {span(leg.road)}, and the leg is now {span(corrected.road)}"
            if corrected.road == leg.road { " with different detours" }
            ". If the course had been entered wrongly, open your note once it's saved, and press “Measure it again”."
          </p>
          <p>
            <a href="/write/{edition.version_id}/{corrected.number}">
              "Open a blank form for the corrected leg"
            </a>
          </p>
        }
      </div>
    </div>
  }
}
