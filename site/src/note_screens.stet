// One note, with where it has fallen each year, and its writer's form for changing it.
import calls
import drafts
import editing { Draft }
import locale
import router
import widgets/dialog
import ../../share/edition { Edition }
import ../../share/note { Rewriting }
import ../../share/road { Stretch, span }
import ../../src/briefings { WritingPage }
import ../../src/corrections { Correction, Offer }
import ../../src/notes { NoteDetail }
import ../../src/years
import ./kinds { KindLabel }
import ./layout { Shell }
import ./note_fields { NoteFields }
import ./place_words { whereabouts }
import ./road_chart { Chart, Guides, KindLanes, LegsLane, NoteMark }

view NoteScreen(id: Text) at "/notes/{id}" in Shell {
  live detail = await Server.notes.one(id)
  live editions = await Server.years.list()

  NoteDetail { note, leg, writing, .. } = @detail
  written = Stretch { from: writing.from, to: writing.to else writing.from }

  <title>"A note by {note.author}"</title>
  <nav><a href="/notes">"All notes"</a></nav>
  <header>
    <hgroup>
      <h1>"A note by {note.author}"</h1>
      <p>
        "Leg {note.leg} in {note.year}, {span(written)} from {leg.start_name}{note.place.on_detours()}"
      </p>
    </hgroup>
    <Buttons detail={@detail}/>
  </header>
  if note.is_retired {
    <p class="alert">"This note is retired, so it's left out of the briefings."</p>
  }
  <div class="card stack">
    <KindLabel kind={note.kind}/>
    <p class="note-text">{note.text}</p>
    for i, detour in note.place.detours() key i {
      <small class="muted">"{detour.name} is a detour of {detour.in_words()}."</small>
    }
    <small class="muted">"Written {locale.date_time(@detail.written_at)}"</small>
  </div>
  if @detail.correction is some(correction) {
    <MeasureAgain detail={@detail} correction={correction} written={written}/>
  } else if @detail.is_other_road {
    <div class="card stack correction">
      <h2>"Leg {note.leg} of {note.year} is now other road"</h2>
      <p>
        "It has none of the road km that it had when you measured this note, so the note stays where it is."
      </p>
    </div>
  }
  <EachYear detail={@detail} editions={@editions}/>
}

view Buttons(detail: NoteDetail) {
  live decision = calls.deciding_on(detail.revision)

  action delete() {
    skip if running

    is_sure = await dialog.confirm(
      "Delete this note for good?",
      detail: "If it's only out of date, retire it instead.",
      accept: "Delete it",
      is_destructive: true,
    )

    if not is_sure { return }
    await Server.notes.delete(@decision.seen)
    router.replace("/notes")
  }

  note = detail.note

  <div class="row">
    if detail.may_remove {
      <button class="ghost" on.click={delete()}>"Delete"</button>
      <button on.click={await Server.notes.set_retired(@decision.seen, not note.is_retired)}>
        if note.is_retired { "Bring back" } else { "Retire" }
      </button>
    }
    if detail.may_edit {
      <a class="button primary" href="/notes/{note.id}/edit">"Edit"</a>
    }
  </div>
}

// `written` has the distances that the note's writer gave.
view MeasureAgain(detail: NoteDetail, correction: Correction, written: Stretch) {
  live decision =
    calls.deciding_on(Offer { revision: detail.revision, route: correction.leg.route() })

  Correction { edition, leg, obstacle } = correction

  <div class="card stack correction">
    <h2>"Leg {leg.number} of {edition.year} has changed"</h2>
    <p>
      "If the course had been entered wrongly, measure this note again. It keeps your distances, and goes by the corrected leg, from {leg.start_name}. If the race itself changed, leave the note where it is."
    </p>
    <ul class="list">
      <li><div>"In {edition.year} it's now: {whereabouts(edition, detail.note.place)}"</div></li>
      if written.to <= leg.length() {
        <li><div>"It would be: {whereabouts(edition, leg.ruler().place_at(written))}"</div></li>
      }
    </ul>
    if obstacle is some(reason) { <p class="alert warning">{reason}</p> }
    <div class="row">
      <button
        disabled={obstacle is not none}
        on.click={await Server.notes.measure_again(@decision.seen)}
      >
        "Measure it again"
      </button>
    </div>
  </div>
}

view EachYear(detail: NoteDetail, editions: [Edition]) {
  note = detail.note
  at = note.place.on_road()

  // A chart has to cover some road, and a spot alone doesn't.
  whole = if editions.is_empty() {
    detail.leg.road
  } else {
    at.extended_over(editions.map(edition => edition.course.road()))
  }

  <h2>"The same place, year by year"</h2>
  <Chart whole={whole} label="The note over each year's legs" unit="Road km">
    <KindLanes pins={[note.pin([at])]}>
      view mark(pin) {
        <NoteMark
          whole={whole}
          pin={pin}
          at={at}
          place={note.place.in_words()}
          href="/notes/{note.id}"
        />
      }
    </KindLanes>
    for edition in editions { <LegsLane whole={whole} edition={edition}/> }
    <Guides whole={whole} stretches={[at]}/>
  </Chart>
  <ul class="list">
    for edition in editions {
      <li><div>"In {edition.year}: {whereabouts(edition, note.place)}"</div></li>
    }
  </ul>
}

view EditScreen(id: Text) at "/notes/{id}/edit" in Shell {
  live detail = await Server.notes.one(id)
  live page = await Server.briefings.for_editing(id)

  <title>"Edit a note"</title>
  <hgroup>
    <h1>"Edit a note"</h1>
    <p>
      "The distances are on leg {@detail.note.leg} of {@detail.note.year}, as it was when the note was written or last measured again."
    </p>
  </hgroup>
  if not @detail.may_edit {
    <p class="alert">"Only its writer can change a note."</p>
  } else {
    <EditForm key={id} detail={@detail} page={@page}/>
  }
}

view EditForm(detail: NoteDetail, page: WritingPage) {
  live version_seen = if @draft.typed_on.value() is some(it) and it != @refused_version {
    it
  } else {
    page.edition.version_id
  }

  var draft = Draft.of(Rewriting { writing: detail.writing })

  // Once they've been told that the leg has changed, their distances are for the one that's shown.
  // That may come after the refusal does.
  var refused_version: Text? = none

  task remember_version {
    restart on @draft.writing, @version_seen

    has_typed = @draft.writing.value() != detail.writing
    @draft.typed_on.set(if has_typed { some(@version_seen) } else { none })
  }

  id = detail.note.id

  <form
    class="card full"
    edits={edit @draft}
    key={id}
    on.submit={
      seen = @version_seen
      await Server.notes.update(id, seen, form) catch error {
        if error.code == "measured_again" { @refused_version = seen }
        fail error
      }

      router.return_to("/notes/{id}")
    }
  >
    <NoteFields page={page} draft={edit @draft.writing}/>
    <drafts.Autosave name="note"/>
    <footer>
      <button class="primary">"Save note"</button>
      <button
        type="button"
        on.click={
          form.reset()
          router.return_to("/notes/{id}")
        }
      >
        "Cancel"
      </button>
    </footer>
  </form>
}
