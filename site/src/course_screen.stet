// One year's course at a glance.
import icons { Icon }
import ../../share/briefing { Outline }
import ../../share/road { Stretch, km, span }
import ../../share/route { Ruler }
import ../../src/account { Me }
import ../../src/overview { Overview, Stray }
import ../../src/wanted
import ./kinds { KindIcon }
import ./layout { Shell }
import ./legs_table { LegsTable }
import ./own_runs { OwnRuns }
import ./road_chart { Chart, GapLane, Guides, KindLanes, LegsLane, Mark, NoteMark }

view ThisYear() at "/" in Shell {
  live me = await Server.account.me()
  live found = await Server.overview.of_year(none)
  live runs = await Server.wanted.from_me()

  <CourseView found={@found} me={@me}><section><OwnRuns runs={@runs}/></section></CourseView>
}

view OneYear(year: Int) at "/course/{year}" in Shell {
  live me = await Server.account.me()
  live found = await Server.overview.of_year(year)

  <CourseView found={@found} me={@me}/>
}

view CourseView(found: Overview?, me: Me, children: view()) {
  if found is some(page) {
    <Heading page={page} me={me}/>
    if page.own_leg is some(number) {
      <OwnLeg year={page.edition.year} outline={page.legs[number - 1].outline}/>
    }
    <dl class="stats">
      <div><dt>"Length"</dt><dd>{km(page.edition.course.route().length())}</dd></div>
      <div><dt>"Legs"</dt><dd>"{page.legs.size}"</dd></div>
      <div><dt>"Notes"</dt><dd>"{page.on_course.size}"</dd></div>
      <div><dt>"Undescribed"</dt><dd>{km(page.legs.sum(it => it.outline.undescribed()))}</dd></div>
    </dl>
    <CourseChart page={page}/>
    <h2>"The briefings"</h2>
    <LegsTable year={page.edition.year} legs={page.legs}/>
    children()
    if not page.off_course.is_empty() { <section><OffCourse notes={page.off_course}/></section> }
  } else {
    <NoCourse is_coach={me.is_coach}/>
  }
}

view Heading(page: Overview, me: Me) {
  year = page.edition.year

  <title>"The {year} course"</title>
  <header>
    <hgroup>
      <h1>"The {year} course"</h1>
      <p>{page.edition.course.ends()}</p>
    </hgroup>
    if me.is_staff {
      <a class="button" href="/course/{year}/lineup">"Pick the lineup"</a>
    }
    if me.is_coach {
      <a class="button" href="/years/{year}/edit">"Move handovers"</a>
    }
  </header>
}

view OwnLeg(year: Int, outline: Outline) {
  leg = outline.leg

  <div class="own-leg row">
    <hgroup>
      <h2>"Leg {leg.number} is yours"</h2>
      <p>"{leg.ends()} · {km(leg.length())} · {outline.note_count.with_noun("note", "notes")}"</p>
    </hgroup>
    <a class="button primary" href="/course/{year}/legs/{leg.number}">"Read your briefing"</a>
  </div>
}

view CourseChart(page: Overview) {
  whole = page.edition.course.road()
  ruler = Ruler(page.edition.course.route())

  handovers = page.edition.course.points.map(point => Stretch { from: point.km, to: point.km })

  <Chart whole={whole} label="The course at a glance" unit="Road km">
    <Guides whole={whole} stretches={handovers}/>
    <LegsLane whole={whole} edition={page.edition} own_leg={page.own_leg}/>
    <KindLanes pins={page.on_course}>
      view mark(pin) {
        for part in pin.parts key part.from.units {
          place = ruler.place_at(part)
          <NoteMark
            whole={whole}
            pin={pin}
            at={place.on_road()}
            place={place.in_words()}
            href="/notes/{pin.id}"
          />
        }
      }
    </KindLanes>
    <GapLane>
      for summary in page.legs key summary.outline.leg.number {
        leg = summary.outline.leg
        along_leg = leg.ruler()
        for gap in summary.outline.gaps key gap.from.units {
          <Mark
            whole={whole}
            at={along_leg.place_at(gap).on_road()}
            label="Undescribed, leg {leg.number} at {span(gap)}"
            href="/course/{page.edition.year}/legs/{leg.number}#gap-{gap.from.units}"
            class="gap"
          />
        }
      }
    </GapLane>
  </Chart>
}

view OffCourse(notes: [Stray]) {
  <hgroup>
    <h2>"Off this course"</h2>
    <p>
      "These are before the start, after the finish or on another route. They'll be back if the race is."
    </p>
  </hgroup>
  <ul class="list off-course">
    for note in notes {
      <li>
        <KindIcon kind={note.kind}/>
        <div>
          <a href="/notes/{note.id}">{note.excerpt}</a>
          if not note.place.detours().is_empty() { <small>{note.place.in_words()}</small> }
        </div>
      </li>
    }
  </ul>
}

pub view NoCourse(is_coach: Bool) {
  <div class="empty">
    <Icon name={icons.route}/>
    <h2>"No course yet"</h2>
    <p>"The notebook opens once a coach has entered a year's handover points."</p>
    if is_coach {
      <a class="button primary" href="/years/new">"Enter the first course"</a>
    }
  </div>
}
