// The fields for writing or editing a note.
import editing { Draft }
import icons { Icon }
import widgets/range_slider { Range }
import ../../share/note { Kind, Writing }
import ../../share/place { Place }
import ../../share/road { Km, Stretch, km, span }
import ../../src/briefings { WritingPage }
import ./kinds { KindLabel }
import ./place_words { whereabouts }
import ./road_chart { Chart, GapLane, Lane, LegDetours, LegNotes, Mark }

pub view NoteFields(page: WritingPage, edit draft: Draft<Writing>) {
  live leg = page.briefing.leg
  live typed = typed_stretch(@draft, @leg.length())

  <PlacePicker
    page={page}
    typed={@typed}
    on.pick={
      @draft.from.set(value.from)
      @draft.to.set(if value.is_spot() { none } else { some(value.to) })
    }
  />
  <div class="distances">
    <div>
      <label>"At km" <input inputmode="decimal" value={edit @draft.from} required/></label>
      <small class="muted">"{@leg.start_name} is 0."</small>
    </div>
    <div>
      <label>"Until km" <input inputmode="decimal" value={edit @draft.to}/></label>
      <small class="muted">"Leave this empty for one spot."</small>
    </div>
    <p role="status">
      if @typed is some(at) and page.this_year is some(newest) and newest != page.edition {
        "In {newest.year}: {whereabouts(newest, place_of(page, at))}"
      }
    </p>
  </div>
  <fieldset class="kinds">
    <legend>"What's there?"</legend>
    for kind in Kind.all {
      <label class="kind-{kind.name}">
        <input type="radio" value={kind.name} checked={edit @draft.kind}/>
        <KindLabel kind={kind}/>
      </label>
    }
  </fieldset>
  <div>
    <label>
      "What should the next runner know?"
      <textarea value={edit @draft.text} required></textarea>
    </label>
  </div>
}

// This is none until the distances make a stretch of the leg.
fn typed_stretch(draft: Draft<Writing>, length: Km) -> Stretch? {
  from = try draft.from.value()
  to = draft.to.value() else from
  if 0 <= from <= to <= length { Stretch { from, to } } else { none }
}

// Where a note at these distances would be, with its detours named as they will be once it's saved.
fn place_of(page: WritingPage, at: Stretch) -> Place {
  place = page.briefing.leg.ruler().place_at(at)
  if page.edition_now is some(now) { now.course.with_own_names(place) } else { place }
}

const slider_step = 50

fn nearest_step(distance: Km) -> Int {
  (distance.units + slider_step / 2) / slider_step * slider_step
}

// A thumb can only rest on a step. So one that's on the step of either end of the note stands for
// that end's exact distance.
fn distance_at(step: Int, ends: [Km]) -> Km {
  ends.first_where(end => nearest_step(end) == step) else Km.units(step)
}

// Shows what's known of the leg, over a slider in metres. A press on a gap picks all of that.
view PlacePicker(page: WritingPage, typed: Stretch?, on.pick: Stretch) {
  live whole = Stretch { from: 0, to: page.briefing.leg.length() }
  live placed = typed else Stretch { from: 0, to: 0 }
  var range = Range { low: 0, high: 0 }

  task follow_fields {
    restart on typed

    @range = Range { low: nearest_step(@placed.from), high: nearest_step(@placed.to) }
  }

  // The slider's last step may be past the end of the leg.
  fn between_thumbs() -> Stretch {
    Stretch {
      from: min(distance_at(@range.low, [@placed.from, @placed.to]), @whole.to),
      to: min(distance_at(@range.high, [@placed.to, @placed.from]), @whole.to),
    }
  }

  <Chart whole={@whole} label="The leg, which is {km(@whole.to)} long" unit="Leg km">
    <LegDetours whole={@whole} leg={page.briefing.leg}/>
    <LegNotes whole={@whole} briefing={page.briefing}/>
    <GapLane>
      for gap in page.briefing.gaps key gap.from.units {
        <Mark
          whole={@whole}
          at={gap}
          label="Describe {span(gap)}"
          href="#"
          role="button"
          class="gap"
          on.click.prevent={on.pick(gap)}
        />
      }
    </GapLane>
    <Lane>
      view label() {
        <Icon name={icons.pencil}/>
        <strong class="wide-only">"Your note"</strong>
      }
      <range_slider.Slider
        class="slider"
        aria-label="Where your note goes"
        low_label="Metres to its start"
        high_label="Metres to its end"
        max={@whole.to.units.ceil_div(slider_step) * slider_step}
        step={slider_step}
        value={edit @range}
        on.input={on.pick(between_thumbs())}
      />
    </Lane>
  </Chart>
}
