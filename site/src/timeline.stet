// A leg's notes and gaps, in the order that its runner will meet them.
import ../../share/briefing { Briefing, Entry }
import ../../share/course { Leg }
import ../../share/road { Stretch, km, span }
import ../../src/briefings { LegPage }
import ./kinds { KindLabel }

type Step = note(Entry) | gap(Stretch)

fn Step.at(self) -> Stretch {
  match self {
    :note(entry) => entry.at
    :gap(at) => at
  }
}

fn Step.id(self) -> Text {
  match self {
    :note(entry) => entry.note.id
    :gap(at) => span(at)
  }
}

fn steps(briefing: Briefing) -> List<Step> {
  all = briefing.entries.map(entry => Step.note(entry)) + briefing.gaps.map(at => Step.gap(at))
  all.sorted_by(step => (step.at().from, step.at().to))
}

pub view Timeline(page: LegPage) {
  leg = page.briefing.leg
  is_last = leg.number == page.edition.course.leg_count()

  <ol class="timeline" aria-label="Briefing">
    <Row at={Stretch { from: 0, to: 0 }} class="handover">
      <strong>
        if leg.number == 1 {
          "Start at {leg.start_name}"
        } else {
          "Take the sash at {leg.start_name}"
        }
      </strong>
    </Row>
    for step in steps(page.briefing) key step.id() {
      match step {
        :note(entry) => <Row
          at={entry.at}
          id="note-{entry.note.id}"
          class="entry kind-{entry.note.kind.name}"
        >
          <EntryText entry={entry} leg={leg}/>
        </Row>
        :gap(at) => <Row at={at} id="gap-{at.from.units}" class="gap"><GapText at={at}/></Row>
      }
    }
    <Row at={Stretch { from: leg.road.length(), to: leg.road.length() }} class="handover">
      <strong>
        if is_last { "Finish at {leg.finish_name}" } else { "Hand over at {leg.finish_name}" }
      </strong>
    </Row>
  </ol>
}

view Row(at: Stretch, children: view(), ...li) {
  <li ...>
    <div class="distance">{span(at)}</div>
    <div class="body">children()</div>
  </li>
}

view EntryText(entry: Entry, leg: Leg) {
  note = entry.note

  <KindLabel kind={note.kind}/>
  <p class="note-text">{note.text}</p>
  <div class="row details">
    <small>
      <a class="muted" href="/notes/{note.id}">"{note.author} · {note.year}, leg {note.leg}"</a>
    </small>
    if note.place.from < leg.road.from {
      <span class="badge">"Begins {km(leg.road.from - note.place.from)} before this leg"</span>
    }
    if note.place.to > leg.road.to {
      <span class="badge">"Goes on {km(note.place.to - leg.road.to)} past this leg"</span>
    }
  </div>
}

view GapText(at: Stretch) {
  <div class="row unknown">
    <p>"Nobody has described these {km(at.length())}."</p>
  </div>
}
