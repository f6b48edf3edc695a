// One leg's briefing, measured from its runner's own start.
import icons { Icon }
import ../../share/road { km, span }
import ../../src/briefings { LegPage }
import ../../src/lineups
import ./layout { Shell }
import ./pace
import ./road_chart { LegChart }
import ./timeline { Timeline }

// The target pace is in the address, so a coach can send a runner a link that has it.
view BriefingScreen(
  year: Int,
  number: Int,
  edit target: Text = "",
) at "/course/{year}/legs/{number}" in Shell {
  live page = await Server.briefings.for_leg(year, number)

  briefing = @page.briefing

  <title>"Leg {number}, {year}"</title>
  <LegLinks year={year} number={number} count={@page.edition.course.leg_count()}/>
  <header>
    <hgroup>
      <h1>"Leg {number}: {briefing.leg.ends()}"</h1>
      <p>"The {year} briefing. Distances are measured from {briefing.leg.start_name}."</p>
    </hgroup>
    <Buttons page={@page}/>
  </header>
  <dl class="stats">
    <div><dt>"Runner"</dt><dd>{@page.runner?.name else "Nobody yet"}</dd></div>
    <div><dt>"Length"</dt><dd>{km(briefing.leg.length())}</dd></div>
    <div><dt>"Notes"</dt><dd>"{briefing.entries.size}"</dd></div>
    <div><dt>"Undescribed"</dt><dd>{km(briefing.undescribed())}</dd></div>
  </dl>
  <LegChart briefing={briefing}/>
  <div class="with-aside">
    <div class="stack">
      <label class="pace screen-only">
        "Target pace"
        <input placeholder="3:20" aria-label="Target pace" value={edit @target}/>
        <small>"Minutes and seconds per km, to see when you'll reach each note."</small>
      </label>
      <Timeline page={@page} pace={pace.read(@target)}/>
    </div>
    <aside class="stack screen-only"><OtherRuns page={@page}/></aside>
  </div>
}

view LegLinks(year: Int, number: Int, count: Int) {
  <nav class="row screen-only" aria-label="Legs">
    <a href="/course/{year}">"The {year} course"</a>
    <span class="row end">
      if number > 1 {
        <a href="/course/{year}/legs/{number - 1}">"← Leg {number - 1}"</a>
      }
      if number < count {
        <a href="/course/{year}/legs/{number + 1}">"Leg {number + 1} →"</a>
      }
    </span>
  </nav>
}

view Buttons(page: LegPage) {
  (version_id, number) = (page.edition.version_id, page.briefing.leg.number)

  <div class="row screen-only">
    if page.may_remove_self {
      <button class="ghost" on.click={await Server.lineups.remove_self(version_id, number)}>
        "I didn't run this leg"
      </button>
    }
    <button class="ghost" on.click={Window.print()}><Icon name={icons.printer}/>"Print"</button>
    if page.may_add_self {
      <button
        class.primary={not page.may_write}
        on.click={await Server.lineups.add_self(version_id, number)}
      >
        "I ran this leg"
      </button>
    }
    if page.may_write {
      <a class="button primary" href="/write/{version_id}/{number}">
        <Icon name={icons.pencil}/>"Add notes"
      </a>
    }
  </div>
}

view OtherRuns(page: LegPage) {
  others = page.runs.filter(it => it.run.year != page.edition.year)

  <h2>"Who else knows this road"</h2>
  if others.is_empty() {
    <p class="muted">"Nobody is down for it in another year."</p>
  }
  <ul class="list other-runs">
    for shared in others key "{shared.run.year} {shared.run.leg.number}" {
      run = shared.run
      <li>
        <div>
          {run.runner.name}
          <small>
            <a href="/course/{run.year}/legs/{run.leg.number}">
              "{run.year}, leg {run.leg.number}"
            </a>
          </small>
        </div>
        <span class="number muted">{shared.parts.map(span).join(", ")}</span>
      </li>
    }
  </ul>
}
