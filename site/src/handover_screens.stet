// The coach's forms for entering a year's handovers and detours, and for moving them.
import calls
import drafts
import editing { Draft }
import router
import time
import ../../share/course { DetourRow, Point, Year }
import ../../share/edition { Edition }
import ../../share/typed_course { TypedCourse }
import ../../src/account
import ../../src/lineups
import ../../src/people
import ../../src/years
import ./detour_fields { DetourFields, measured }
import ./layout { Shell }
import ./point_fields { PointFields }
import ./runner_warnings { CutRunners, MovedRunners }

view NewYear() at "/years/new" in Shell {
  live me = await Server.account.me()
  live editions = await Server.years.list()

  <title>"Add a year"</title>
  <hgroup>
    <h1>"Add a year"</h1>
    <p>
      if @editions.first() is some(last) {
        "These are {last.year}'s points and detours, so change just the ones that differ. "
      }
      "Add earlier years too, so that alumni can write about the legs that they ran."
    </p>
  </hgroup>
  if @me.is_coach { <NewYearForm key={1} editions={@editions}/> } else { <OnlyCoaches/> }
}

// The year is in the draft too, so that points which are brought back keep theirs.
data Plan { year: Year, points: List<Point>, detours: List<DetourRow> }

view NewYearForm(editions: [Edition]) {
  var suggested = year_to_plan(editions.first(), time.date(Clock.now()).year)
  var draft = Draft<Plan>.blank().preset((edit plan) => {
    plan.year.set(@suggested)
    start_from(edit plan, editions.first())
  })

  fn add(plan: Plan) -> Year {
    await Server.years.add(plan.year, plan.points, plan.detours)
    plan.year
  }

  <form
    class="card handovers"
    edits={edit @draft}
    key={1}
    on.submit={
      year = await add(form)
      form.reset()
      router.push("/course/{year}")
    }
  >
    <div class="year">
      <label>"Year" <input inputmode="numeric" value={edit @draft.year} required/></label>
    </div>
    <CourseFields points={edit @draft.points} detours={edit @draft.detours} other_years={editions}/>
    if editions.first() is some(newest)
        and @draft.year.value() is some(year)
        and year > newest.year {
      <p class="alert warning" role="alert">
        "{year} will become this year. Members can then change their own place in the {newest.year} lineup."
      </p>
    }
    <drafts.Autosave name="course"/>
    <CourseFooter/>
  </form>
}

fn year_to_plan(last: read Edition?, calendar_year: Int) -> Int {
  if last?.year == calendar_year { calendar_year + 1 } else { calendar_year }
}

fn start_from(edit plan: Draft<Plan>, last: read Edition?) {
  if last is some(edition) {
    plan.points.set(edition.course.points)
    plan.detours.set(edition.course.detours)
    return
  }

  for id in 0..2 { plan.points.add().id.set(id) }
  plan.points[0].km.set(0)
}

view MoveHandovers(year: Int) at "/years/{year}/edit" in Shell {
  live me = await Server.account.me()
  live edition = await Server.years.one(year)
  live editions = await Server.years.list()
  live other_years = @editions.filter(it => it.year != year)
  live lineup = await Server.lineups.of_year(year)
  live everyone = await Server.people.list()
  live decision = calls.deciding_on(@lineup)
  var draft = Draft.of(TypedCourse(@edition.course))

  <title>"The {year} handovers and detours"</title>
  <hgroup>
    <h1>"The {year} handovers and detours"</h1>
    <p>"Every note keeps its place on the road, and the briefings are measured again."</p>
  </hgroup>
  if @me.is_coach {
    <form
      class="card handovers"
      edits={edit @draft}
      key={year}
      on.submit={
        await Server.years.move_handovers(@edition.year, @decision.seen, form)
        router.push("/course/{year}")
      }
    >
      <CourseFields
        points={edit @draft.points}
        detours={edit @draft.detours}
        other_years={@other_years}
      />
      if @draft.value() is some(typed) and typed.first_fault() is none {
        <MovedRunners
          saved={@edition.course}
          typed={typed.course()}
          lineup={@lineup}
          everyone={@everyone}
        />
      }
      <CutRunners
        cut={@lineup.filter(slot => slot.leg >= @draft.points.size)}
        everyone={@everyone}
      />
      <drafts.Autosave name="course"/>
      <CourseFooter/>
    </form>
  } else {
    <OnlyCoaches/>
  }
}

view CourseFields(
  edit points: Draft<List<Point>>,
  edit detours: Draft<List<DetourRow>>,
  other_years: [Edition],
) {
  <PointFields points={edit @points} detours={measured(@detours)}/>
  <DetourFields rows={edit @detours} other_years={other_years}/>
}

view CourseFooter() {
  <footer>
    <button class="primary">"Save course"</button>
    <button
      type="button"
      on.click={
        form.reset()
        router.push("/years")
      }
    >
      "Cancel"
    </button>
  </footer>
}

view OnlyCoaches() { <p class="alert">"Only a coach can change the course."</p> }
