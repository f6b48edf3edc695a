// The parts of a drawing in which the road runs from left to right. Each takes the `whole` stretch
// that the drawing covers.
import icons { Icon }
import ../../share/briefing { Briefing }
import ../../share/course { Leg }
import ../../share/edition { Edition }
import ../../share/note { Kind, Pin }
import ../../share/road { Km, Stretch, km, span }
import ./kinds { KindIcon }

pub view Chart(whole: Stretch, label: Str, unit: Str, children: view()) {
  <figure class="chart" aria-label={label}>
    children()
    <div class="lane axis" aria-hidden="true">
      <span>{unit}</span>
      <div class="track">
        for tick in ticks(whole) key tick.units {
          <span class="tick" style.left="{percent(tick - whole.from, whole)}%">
            {tick.text().without_trailing_zeros()}
          </span>
        }
      </div>
    </div>
  </figure>
}

pub view Lane(label: view(), children: view()) {
  <div class="lane">
    <span>label()</span>
    <div class="track">children()</div>
  </div>
}

// A link that's drawn over the stretch `at`.
pub view Mark(whole: Stretch, at: Stretch, label: Str, children: view(), ...a) {
  <a
    class="mark"
    class.spot={at.from == at.to}
    style.left="{percent(at.from - whole.from, whole)}%"
    style.width="{percent(at.length(), whole)}%"
    aria-label={label}
    data-tip={label}
    ...
  >
    children()
  </a>
}

// Shades each stretch through all the lanes. A spot is drawn as a line.
pub view Guides(whole: Stretch, stretches: [Stretch]) {
  <div class="guides" aria-hidden="true">
    for i, at in stretches key i {
      <span
        style.left="{percent(at.from - whole.from, whole)}%"
        style.width="{percent(at.length(), whole)}%"
      ></span>
    }
  </div>
}

// One year's legs and detours, each of which links to its briefing.
pub view LegsLane(whole: Stretch, edition: Edition, own_leg: Int? = none) {
  legs = edition.course.legs()

  <Lane>
    view label() { <strong>"{edition.year}"</strong> }
    for leg in legs {
      <Mark
        whole={whole}
        at={leg.road}
        label="{edition.year}, leg {leg.number}: {leg.ends()}, {km(leg.length())}"
        href="/course/{edition.year}/legs/{leg.number}"
        class={if own_leg == leg.number { "leg own" } else { "leg" }}
      >
        "{leg.number}"
      </Mark>
    }
  </Lane>
  <DetourLane
    whole={whole}
    marks={legs.flat_map(leg => leg.detours.map(detour => DetourMark {
      name: detour.name,
      at: detour.bypassed(),
      label: "{edition.year}, {detour.name}: {detour.in_words()}",
      href: "/course/{edition.year}/legs/{leg.number}",
    }))}
  />
}

// The detours on a chart of one leg. Their marks link to their rows, if there are any.
pub view LegDetours(whole: Stretch, leg: Leg, has_rows: Bool = false) {
  <DetourLane
    whole={whole}
    marks={leg.ruler().detours().map(((detour, at)) => DetourMark {
      name: detour.name,
      at,
      label: "Detour, {span(at)}: {detour.name}",
      href: if has_rows { some("#detour-{at.from.units}") } else { none },
    })}
  />
}

data DetourMark { name: Text, at: Stretch, label: Text, href: Href? }

// A name is often wider than its mark, so it may spread halfway to the next on either side.
view DetourLane(whole: Stretch, marks: [DetourMark]) {
  if marks.is_empty() { return }
  <Lane>
    view label() {
      <Icon name={icons.signpost}/>
      <span class="wide-only">"Detours"</span>
    }
    for i, it in marks key it.at.from.units {
      from = if i == 0 { whole.from } else { halfway(marks[i - 1].at.to, it.at.from) }
      to = if marks.get(i + 1) is some(next) { halfway(it.at.to, next.at.from) } else { whole.to }
      middle = halfway(it.at.from, it.at.to)
      <span
        class="detour-name"
        aria-hidden="true"
        style.left="{percent(from - whole.from, whole)}%"
        style.width="{percent(to - from, whole)}%"
      >
        <i style.flex-grow="{(middle - from).units}"></i>
        <strong>{it.name}</strong>
        <i style.flex-grow="{(to - middle).units}"></i>
      </span>
      <Mark whole={whole} at={it.at} label={it.label} href={it.href} class="detour"/>
    }
  </Lane>
}

fn halfway(from: Km, to: Km) -> Km { from + Km.units((to - from).units / 2) }

// A lane for each kind of note that's among `pins`.
pub view KindLanes(pins: [Pin], mark: view(Pin)) {
  for kind in Kind.all if pins.any(pin => pin.kind == kind) {
    <Lane>
      view label() {
        <KindIcon kind={kind}/>
        <span class="wide-only">{kind.label}</span>
      }
      for pin in pins.filter(it => it.kind == kind) { mark(pin) }
    </Lane>
  }
}

// One part of a note, which is drawn over `at`. `place` says where that is in words.
pub view NoteMark(whole: Stretch, pin: Pin, at: Stretch, place: Str, href: Href) {
  <Mark
    whole={whole}
    at={at}
    label="{pin.kind.label}, {place}: {pin.excerpt}"
    href={href}
    class="kind-{pin.kind.name}"
  />
}

// The notes on a chart of one leg. Their marks link to their own screens, or else to their rows.
pub view LegNotes(whole: Stretch, briefing: Briefing, has_rows: Bool = false) {
  ruler = briefing.leg.ruler()

  <KindLanes pins={briefing.pins()}>
    view mark(pin) {
      for i, at in pin.parts key at.from.units {
        <NoteMark
          whole={whole}
          pin={pin}
          at={at}
          place="{span(at)}{ruler.place_at(at).on_detours()}"
          href={if has_rows { "#note-{row_id(pin.id, i)}" } else { "/notes/{pin.id}" }}
        />
      }
    }
  </KindLanes>
}

// Tells apart the briefing's rows for the parts of one note.
pub fn row_id(note_id: Str, part: Int) -> Text {
  if part == 0 { note_id } else { "{note_id}-{part}" }
}

pub view GapLane(children: view()) {
  <Lane>
    view label() {
      <Icon name={icons.circle_dashed}/>
      <span class="wide-only">"Undescribed"</span>
    }
    children()
  </Lane>
}

// Its marks link to the rows of the leg's briefing.
pub view LegChart(briefing: Briefing) {
  whole = Stretch { from: 0, to: briefing.leg.length() }

  <Chart whole={whole} label="The leg at a glance" unit="Leg km">
    <LegDetours whole={whole} leg={briefing.leg} has_rows={true}/>
    <LegNotes whole={whole} briefing={briefing} has_rows={true}/>
    <GapLane>
      for gap in briefing.gaps key gap.from.units {
        <Mark
          whole={whole}
          at={gap}
          label="Undescribed, {span(gap)}"
          href="#gap-{gap.from.units}"
          class="gap"
        />
      }
    </GapLane>
  </Chart>
}

fn percent(distance: Km, whole: Stretch) -> F64 {
  F64(distance.units * 10_000 / whole.length().units) / 100.0
}

const tick_steps = [100, 200, 500, 1_000, 2_000, 5_000, 10_000, 20_000, 50_000, 100_000, 200_000]

// Round distances, and few enough of them to fit on a phone.
fn ticks(whole: Stretch) -> List<Km> {
  metres = tick_steps.first_where(step => whole.length().units <= step * 10) else 500_000
  var found = List<Km>()
  for i in whole.from.units.ceil_div(metres)..=whole.to.units.floor_div(metres) {
    found.push(Km.units(i * metres))
  }

  found
}

expect ticks(Stretch { from: -2.5, to: 9.9 }) == [-2, 0, 2, 4, 6, 8]
