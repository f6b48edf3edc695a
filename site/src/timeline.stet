// A leg's notes and gaps, in the order that its runner will meet them.
import ../../share/briefing { Briefing, Entry, part_on }
import ../../share/course { Leg }
import ../../share/road { Stretch, km, span }
import ../../src/briefings { LegPage }
import ./kinds { KindLabel }
import ./own_runs { write_link }
import ./pace { Pace }

type Step = note(Entry) | gap(Stretch)

fn Step.at(self) -> Stretch {
  match self {
    :note(entry) => entry.at
    :gap(at) => at
  }
}

fn Step.id(self) -> Text {
  match self {
    :note(entry) => entry.note.id
    :gap(at) => span(at)
  }
}

fn steps(briefing: Briefing) -> List<Step> {
  all = briefing.entries.map(entry => Step.note(entry)) + briefing.gaps.map(at => Step.gap(at))
  all.sorted_by(step => (step.at().from, step.at().to))
}

pub view Timeline(page: LegPage, pace: Pace?) {
  leg = page.briefing.leg
  is_last = leg.number == page.edition.course.leg_count()

  <ol class="timeline" aria-label="Briefing">
    <Row pace={pace} at={Stretch { from: 0, to: 0 }} class="handover">
      <strong>
        if leg.number == 1 {
          "Start at {leg.start_name}"
        } else {
          "Take the sash at {leg.start_name}"
        }
      </strong>
    </Row>
    for step in steps(page.briefing) key step.id() {
      match step {
        :note(entry) => <Row
          pace={pace}
          at={entry.at}
          id="note-{entry.note.id}"
          class="entry kind-{entry.note.kind.name}"
        >
          <EntryText entry={entry} leg={leg}/>
        </Row>
        :gap(at) => <Row pace={pace} at={at} id="gap-{at.from.units}" class="gap">
          <GapText at={at} page={page}/>
        </Row>
      }
    }
    <Row pace={pace} at={Stretch { from: leg.length(), to: leg.length() }} class="handover">
      <strong>
        if is_last { "Finish at {leg.finish_name}" } else { "Hand over at {leg.finish_name}" }
      </strong>
    </Row>
  </ol>
}

view Row(pace: Pace?, at: Stretch, children: view(), ...li) {
  <li ...>
    <div class="distance">
      {span(at)}
      if pace is some(target) { <small class="time">{target.time_at(at.from)}</small> }
    </div>
    <div class="body">children()</div>
  </li>
}

view EntryText(entry: Entry, leg: Leg) {
  note = entry.note

  <KindLabel kind={note.kind}/>
  <p class="note-text">{note.text}</p>
  <div class="row details">
    <small>
      <a class="muted" href="/notes/{note.id}">"{note.author} · {note.year}, leg {note.leg}"</a>
    </small>
    if note.place.from < leg.road.from {
      <span class="badge">"Begins {km(leg.road.from - note.place.from)} before this leg"</span>
    }
    if note.place.to > leg.road.to {
      <span class="badge">"Goes on {km(note.place.to - leg.road.to)} past this leg"</span>
    }
  </div>
}

view GapText(at: Stretch, page: LegPage) {
  names = whom_to_ask(page, at)

  <div class="row unknown">
    <p>
      "Nobody has described these {km(at.length())}."
      if not names.is_empty() { " Ask {names.join(" or ")}." }
    </p>
    if link_to_describe(page, at) is some(link) {
      <a class="end screen-only" href={link}>"Describe it"</a>
    }
  </div>
}

const max_to_ask = 3

// The other people who have most recently had some of the gap in their leg. This year's runners
// may have yet to run theirs.
fn whom_to_ask(page: LegPage, gap: Stretch) -> List<Text> {
  place = page.briefing.leg.on_road(gap)
  var names = List<Text>()
  for run in page.runs.filter(it => not it.is_own and it.leg.road.overlaps(place)) {
    if not run.is_this_year and run.year != page.edition.year and not names.has(run.runner.name) {
      names.push(run.runner.name)
    }
  }

  names.truncate(max_to_ask)
  names
}

// Someone who can't write on this leg may have run some of the gap in another year.
fn link_to_describe(page: LegPage, gap: Stretch) -> Href? {
  leg = page.briefing.leg
  if page.may_write { return write_link(page.edition.version_id, leg.number, gap) }
  place = leg.on_road(gap)
  run = try page.runs.first_where(it => it.is_own and it.leg.road.overlaps(place))
  write_link(run.version_id, run.leg.number, try part_on(run.leg.road, place))
}
