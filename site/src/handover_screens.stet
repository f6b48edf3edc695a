// The coach's forms for entering a year's handovers and detours, and for moving them.
import calls
import drafts
import editing { Draft }
import icons { Icon }
import router
import time
import ../../share/course { Course, DetourRow, Leg, Point, Year, max_legs }
import ../../share/detour { Detour }
import ../../share/edition { Edition }
import ../../share/lineup { Slot }
import ../../share/road { km, span }
import ../../share/typed_course { TypedCourse, leg_length }
import ../../src/account
import ../../src/lineups
import ../../src/people { Person }
import ../../src/years
import ./detour_fields { DetourFields, measured }
import ./layout { Shell }

view NewYear() at "/years/new" in Shell {
  live me = await Server.account.me()
  live editions = await Server.years.list()

  <title>"Add a year"</title>
  <hgroup>
    <h1>"Add a year"</h1>
    <p>
      if @editions.first() is some(last) {
        "These are {last.year}'s points and detours, so change just the ones that differ. "
      }
      "Add earlier years too, so that alumni can write about the legs that they ran."
    </p>
  </hgroup>
  if @me.is_coach { <NewYearForm key={1} editions={@editions}/> } else { <OnlyCoaches/> }
}

// The year is in the draft too, so that points which are brought back keep theirs.
data Plan { year: Year, points: List<Point>, detours: List<DetourRow> }

view NewYearForm(editions: [Edition]) {
  var suggested = year_to_plan(editions.first(), time.date(Clock.now()).year)
  var draft = Draft<Plan>.blank().preset((edit plan) => {
    plan.year.set(@suggested)
    start_from(edit plan, editions.first())
  })

  fn add(plan: Plan) -> Year {
    await Server.years.add(plan.year, plan.points, plan.detours)
    plan.year
  }

  <form
    class="card handovers"
    edits={edit @draft}
    key={1}
    on.submit={
      year = await add(form)
      form.reset()
      router.push("/course/{year}")
    }
  >
    <div class="year">
      <label>"Year" <input inputmode="numeric" value={edit @draft.year} required/></label>
    </div>
    <PointFields points={edit @draft.points} detours={measured(@draft.detours)}/>
    <DetourFields rows={edit @draft.detours} other_years={editions}/>
    if editions.first() is some(newest)
        and @draft.year.value() is some(year)
        and year > newest.year {
      <p class="alert warning" role="alert">
        "{year} will become this year. Members can then change their own place in the {newest.year} lineup."
      </p>
    }
    <drafts.Autosave name="course"/>
    <footer>
      <button class="primary">"Save course"</button>
      <button
        type="button"
        on.click={
          form.reset()
          router.push("/years")
        }
      >
        "Cancel"
      </button>
    </footer>
  </form>
}

fn year_to_plan(last: read Edition?, calendar_year: Int) -> Int {
  if last?.year == calendar_year { calendar_year + 1 } else { calendar_year }
}

fn start_from(edit plan: Draft<Plan>, last: read Edition?) {
  if last is some(edition) {
    plan.points.set(edition.course.points)
    plan.detours.set(edition.course.detours)
    return
  }

  for id in 0..2 { plan.points.add().id.set(id) }
  plan.points[0].km.set(0)
}

view MoveHandovers(year: Int) at "/years/{year}/edit" in Shell {
  live me = await Server.account.me()
  live edition = await Server.years.one(year)
  live editions = await Server.years.list()
  live other_years = @editions.filter(it => it.year != year)
  live lineup = await Server.lineups.of_year(year)
  live everyone = await Server.people.list()
  live decision = calls.deciding_on(@lineup)
  var draft = Draft.of(TypedCourse(@edition.course))

  <title>"The {year} handovers and detours"</title>
  <hgroup>
    <h1>"The {year} handovers and detours"</h1>
    <p>"Every note keeps its place on the road, and the briefings are measured again."</p>
  </hgroup>
  if @me.is_coach {
    <form
      class="card handovers"
      edits={edit @draft}
      key={year}
      on.submit={
        await Server.years.move_handovers(@edition.year, @decision.seen, form)
        router.push("/course/{year}")
      }
    >
      <PointFields points={edit @draft.points} detours={measured(@draft.detours)}/>
      <DetourFields rows={edit @draft.detours} other_years={@other_years}/>
      if typed_course(@draft) is some(typed) {
        <MovedRunners saved={@edition.course} typed={typed} lineup={@lineup} everyone={@everyone}/>
      }
      <CutRunners
        cut={@lineup.filter(slot => slot.leg >= @draft.points.size)}
        everyone={@everyone}
      />
      <drafts.Autosave name="course"/>
      <footer>
        <button class="primary">"Save course"</button>
        <button
          type="button"
          on.click={
            form.reset()
            router.push("/years")
          }
        >
          "Cancel"
        </button>
      </footer>
    </form>
  } else {
    <OnlyCoaches/>
  }
}

// This is none until the points and detours make a course that could be saved.
fn typed_course(draft: Draft<TypedCourse>) -> Course? {
  typed = try draft.value()
  if typed.first_fault() is none { typed.course() } else { none }
}

view MovedRunners(saved: Course, typed: Course, lineup: [Slot], everyone: [Person]) {
  for slot in lineup {
    (some(was), some(now)) = (saved.leg(slot.leg), typed.leg(slot.leg)) else continue
    if not was.ruler().shared_with(now.route()).is_empty() { continue }
    runner = everyone.first_where(person => slot.runner_id == person.id) else continue
    <p class="alert warning" role="alert">
      "{runner.name} keeps leg {slot.leg}, but goes from {in_full(was)} to {in_full(now)}, which share no road. Check the lineup afterwards."
    </p>
  }
}

fn in_full(leg: Leg) -> Text {
  detours = leg.detours.map(detour => ", with {detour.name}, {detour.in_words()}")
  "“{leg.ends()}” ({span(leg.road)}{detours.join("")})"
}

view CutRunners(cut: [Slot], everyone: [Person]) {
  for slot in cut {
    runner = everyone.first_where(person => slot.runner_id == person.id) else continue
    <p class="alert warning" role="alert">
      "{runner.name} will leave the lineup, since there will be no leg {slot.leg}."
    </p>
  }
}

view OnlyCoaches() { <p class="alert">"Only a coach can change the course."</p> }

view PointFields(edit points: Draft<List<Point>>, detours: [Detour]) {
  fn split_after(index: Int) {
    var added = Draft<Point>.blank()
    added.id.set(Random.below(1 << 50))
    @points.insert(index + 1, added)
  }

  <p class="muted">
    "Measure every year from the same km 0, such as the first year's start line. If the start has moved, give its own distance from there, with a minus if it's further back. Measure along the main road, and leave out any detours."
  </p>
  <ol>
    for i, point in @points {
      is_finish = i == @points.size - 1
      title: Text = if i == 0 { "Start" } else if is_finish { "Finish" } else { "Handover {i}" }
      <li>
        <div class="point">
          <strong>{title}</strong>
          <div>
            <input
              aria-label="{title}: place"
              placeholder="Place"
              value={edit @points[i].name}
              required
            />
          </div>
          <div>
            <label class="input">
              <input aria-label="{title}: road km" value={edit @points[i].km} required/>
              <span>"km"</span>
            </label>
          </div>
          if @points.size > 2 {
            <button
              type="button"
              class="ghost icon"
              aria-label="Remove {title}"
              on.click={_ = @points.remove(i)}
            >
              <Icon name={icons.x}/>
            </button>
          }
        </div>
        if not is_finish {
          <div class="between">
            <span class="leg-length">
              "Leg {i + 1}{length_between(point, @points[i + 1], detours)}"
            </span>
            if @points.size <= max_legs {
              <button
                type="button"
                class="link"
                aria-label="Split leg {i + 1}"
                on.click={split_after(i)}
              >
                "Split with a handover"
              </button>
            }
          </div>
        }
      </li>
    }
  </ol>
}

// This is empty until both points have distances that are in order, and the leg's detours fit.
fn length_between(start: Draft<Point>, finish: Draft<Point>, typed: [Detour]) -> Text {
  (some(from), some(to)) = (start.km.value(), finish.km.value()) else return ""
  length = leg_length(from, to, typed) else return ""
  " · {km(length)}"
}
