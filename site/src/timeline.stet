// A leg's notes, gaps and detours, in the order that its runner will meet them.
import ../../share/briefing { Briefing, Entry }
import ../../share/course { whole_road }
import ../../share/detour { Detour, names_of }
import ../../share/place { Place }
import ../../share/road { Km, Stretch, km, span }
import ../../share/route { Route, Ruler }
import ../../src/briefings { LegPage }
import ../../src/lineups { Run }
import ./kinds { KindLabel }
import ./own_runs { write_link }
import ./pace { Pace }
import ./place_words { other_route_remark }
import ./road_chart { row_id }

// A note has a step for each of its parts. It goes by positions, so it isn't copied for each.
type Subject = note(entry: Int, part: Int) | gap | leaves(Detour) | rejoins(Detour)
data Step { key id: Text, at: Stretch, subject: Subject }

fn steps(briefing: Briefing) -> List<Step> {
  var all = List<Step>()
  for (detour, at) in briefing.leg.ruler().detours() {
    (begins, ends) = (Stretch { ..at, to: at.from }, Stretch { ..at, from: at.to })
    all.push(Step { id: "leaves-{at.from.units}", at: begins, subject: :leaves(detour) })
    all.push(Step { id: "rejoins-{at.to.units}", at: ends, subject: :rejoins(detour) })
  }

  for i, entry in briefing.entries {
    for part, at in entry.parts {
      all.push(Step { id: row_id(entry.note.id, part), at, subject: :note(i, part) })
    }
  }

  for at in briefing.gaps { all.push(Step { id: span(at), at, subject: :gap }) }
  all.sorted_by(step => (step.at.from, step.at.to))
}

// The way that the year goes up to this leg, along it and after it. Beyond the course's ends,
// that's by the main road.
data Surroundings { whole: Route, before: Ruler, leg: Ruler, after: Ruler }

fn Surroundings.new(page: LegPage) -> Surroundings {
  (course, leg) = (page.edition.course, page.briefing.leg)
  Surroundings {
    whole: course.route(),
    before: Ruler(course.route_along(Stretch { ..whole_road, to: leg.road.from })),
    leg: leg.ruler(),
    after: Ruler(course.route_along(Stretch { ..whole_road, from: leg.road.to })),
  }
}

fn length_on(ruler: Ruler, place: Place) -> Km { ruler.parts_of(place).sum(part => part.length()) }

pub view Timeline(page: LegPage, pace: Pace?) {
  leg = page.briefing.leg
  is_last = leg.number == page.edition.course.leg_count()
  around = Surroundings(page)

  <ol class="timeline" aria-label="Briefing">
    <Row pace={pace} at={Stretch { from: 0, to: 0 }} class="handover">
      <strong>
        if leg.number == 1 {
          "Start at {leg.start_name}"
        } else {
          "Take the sash at {leg.start_name}"
        }
      </strong>
    </Row>
    for step in steps(page.briefing) {
      match step.subject {
        :note(i, part) => {
          entry = page.briefing.entries[i]
          <Row
            pace={pace}
            at={step.at}
            id="note-{step.id}"
            class="entry kind-{entry.note.kind.name}"
          >
            <EntryText entry={entry} part={part} around={around}/>
          </Row>
        }
        :gap => <Row pace={pace} at={step.at} id="gap-{step.at.from.units}" class="gap">
          <GapText at={step.at} page={page}/>
        </Row>
        :leaves(detour) => <Row
          pace={pace}
          at={step.at}
          id="detour-{step.at.from.units}"
          class="junction"
        >
          <strong>"{detour.name} begins"</strong>
          <small class="muted">"This detour is {km(detour.length)} long."</small>
        </Row>
        :rejoins(detour) => <Row pace={pace} at={step.at} class="junction">
          <strong>"{detour.name} ends"</strong>
        </Row>
      }
    }
    <Row pace={pace} at={Stretch { from: leg.length(), to: leg.length() }} class="handover">
      <strong>
        if is_last { "Finish at {leg.finish_name}" } else { "Hand over at {leg.finish_name}" }
      </strong>
    </Row>
  </ol>
}

view Row(pace: Pace?, at: Stretch, children: view(), ...li) {
  <li ...>
    <div class="distance">
      {span(at)}
      if pace is some(target) { <small class="time">{target.time_at(at.from)}</small> }
    </div>
    <div class="body">children()</div>
  </li>
}

view EntryText(entry: Entry, part: Int, around: Surroundings) {
  note = entry.note
  here = around.leg.place_at(entry.parts[part])

  <KindLabel kind={note.kind}/>
  <p class="note-text">{note.text}</p>
  <div class="row details">
    <small>
      <a class="muted" href="/notes/{note.id}">"{note.author} · {note.year}, leg {note.leg}"</a>
    </small>
    if not here.detours().is_empty() {
      <span class="badge">
        if here.has_main_road() { "Partly on " } else { "On " }
        {names_of(here.detours())}
      </span>
    }
    if part == 0 {
      before = length_on(around.before, note.place)
      if before > 0 {
        <span class="badge">"Begins {km(before)} before this leg"</span>
      }
    }
    if part == entry.parts.size - 1 {
      after = length_on(around.after, note.place)
      if after > 0 {
        <span class="badge">"Goes on {km(after)} past this leg"</span>
      }
    }
    if other_route_remark(around.whole, note.place) is some(words) {
      <span class="badge">{words}</span>
    }
  </div>
}

view GapText(at: Stretch, page: LegPage) {
  names = whom_to_ask(page, at)

  <div class="row unknown">
    <p>
      "Nobody has described these {km(at.length())}."
      if not names.is_empty() { " Ask {names.join(" or ")}." }
    </p>
    if link_to_describe(page, at) is some(link) {
      <a class="end screen-only" href={link}>"Describe it"</a>
    }
  </div>
}

const max_to_ask = 3

// The other people who have most recently had some of the gap in their leg. This year's runners
// may have yet to run theirs.
fn whom_to_ask(page: LegPage, gap: Stretch) -> List<Text> {
  var names = List<Text>()
  for run in runs_over(page, gap).filter(it => not it.is_own) {
    if not run.is_this_year and run.year != page.edition.year and not names.has(run.runner.name) {
      names.push(run.runner.name)
    }
  }

  names.truncate(max_to_ask)
  names
}

// Someone who can't write on this leg may have run some of the gap in another year.
fn link_to_describe(page: LegPage, gap: Stretch) -> Href? {
  leg = page.briefing.leg
  if page.may_write { return write_link(page.edition.version_id, leg.number, gap) }
  run = try runs_over(page, gap).first_where(it => it.is_own)
  parts = run.leg.ruler().parts_of(leg.ruler().place_at(gap))
  write_link(run.version_id, run.leg.number, parts[0])
}

fn runs_over(page: LegPage, gap: Stretch) -> List<Run> {
  page.runs.filter(it => it.parts.any(part => part.overlaps(gap))).map(it => it.run)
}
