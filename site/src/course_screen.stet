// One year's course at a glance.
import icons { Icon }
import ../../src/account
import ../../src/years
import ./layout { Shell }
import ./road_chart { Chart, LegsLane }

view ThisYear() at "/" in Shell {
  live editions = await Server.years.list()

  if @editions.first() is some(edition) { <CourseView edition={edition}/> } else { <NoCourse/> }
}

view OneYear(year: Int) at "/course/{year}" in Shell {
  live edition = await Server.years.one(year)

  <CourseView edition={@edition}/>
}

view CourseView(edition: years.Edition) {
  <h1>"The {edition.year} course"</h1>
  <Chart whole={edition.course.road()} label="The course" unit="Road km">
    <LegsLane whole={edition.course.road()} edition={edition}/>
  </Chart>
}

pub view NoCourse() {
  live me = Server.account.me()

  <div class="empty">
    <Icon name={icons.route}/>
    <h2>"No course yet"</h2>
    <p>"The notebook opens once a coach has entered a year's handover points."</p>
    if @me?.is_coach == true {
      <a class="button primary" href="/years/new">"Enter the first course"</a>
    }
  </div>
}
