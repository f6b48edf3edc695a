// Every year's legs on the same road, which shows how the handovers have moved.
import calls
import icons { Icon }
import widgets/dialog
import ../../share/road { Stretch, km }
import ../../src/account
import ../../src/years { Season }
import ./course_screen { NoCourse }
import ./layout { Shell }
import ./road_chart { Chart, LegsLane }

view YearsScreen() at "/years" in Shell {
  live me = await Server.account.me()
  live seasons = await Server.years.seasons()
  live editions = @seasons.map(season => season.edition)

  <title>"Years"</title>
  if @editions.first() is some(newest) {
    whole = newest.course.road().extended_over(@editions.map(edition => edition.course.road()))
    <header>
      <hgroup>
        <h1>"Handovers through the years"</h1>
        <p>"It's the same road, divided differently each year."</p>
      </hgroup>
      if @me.is_coach {
        <a class="button primary" href="/years/new"><Icon name={icons.plus}/>"Add a year"</a>
      }
    </header>
    <Chart whole={whole} label="Each year's legs" unit="Road km">
      for edition in @editions { <LegsLane whole={whole} edition={edition}/> }
    </Chart>
    <ul class="list" tabindex="-1">
      for season in @seasons key season.edition.year {
        <YearRow season={season} is_coach={@me.is_coach}/>
      }
    </ul>
  } else {
    <NoCourse is_coach={@me.is_coach}/>
  }
}

view YearRow(season: Season, is_coach: Bool) {
  live decision = calls.deciding_on(season)

  action remove() {
    skip if running

    runners = season.lineup.count(slot => slot.runner_id is not none).with_noun("runner", "runners")
    is_sure = await dialog.confirm(
      "Remove the {season.edition.year} course?",
      detail: "Its handovers, any detours and its lineup of {runners} will go. Its notes will stay where they are on the road.",
      accept: "Remove",
      is_destructive: true,
    )

    if is_sure { await Server.years.remove(@decision.seen) }
  }

  (year, course) = (season.edition.year, season.edition.course)
  legs = course.leg_count().with_noun("leg", "legs")

  <li>
    <div>
      <a href="/course/{year}"><strong>"The {year} course"</strong></a>
      <small>"{legs} · {km(course.route().length())} · {course.ends()}"</small>
    </div>
    if is_coach {
      <a class="button small" href="/years/{year}/edit" aria-label="Move {year}'s handovers">
        "Move handovers"
      </a>
      <button class="ghost small" aria-label="Remove {year}" on.click={remove()}>"Remove"</button>
    }
  </li>
}
