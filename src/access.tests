import calls { Edit }
import server/access_test { Customer }
import server/scenarios { TestClient, anonymous }
import server/two_worlds
import ../share/detour { Detour }
import ../share/lineup { Picks }
import ../share/note { Kind, Rewriting, Writing }
import ../share/route { bypass }
import ./helpers/accounts { id_of, invited, signed_in }
import ./helpers/courses { add_year, edition_of, legs_now, move_to, remove_year, set_lineup }
import ./helpers/writing { as_seen, measure_again, rewrite, write }
import ./lineups
import ./main { play }
import ./notes
import ./people

// This fails if a user can see or change what's another's, or use what's only for staff. It finds
// each export by itself. What the team is meant to share is listed here.
test "each route keeps users apart" with scenarios {
  set_time_limit(5m)
  access_test.run(with_years, set_up_users, [
    :shared("/_calls/account/join"),
    :shared("/_calls/reset/*"),
    :shared("/_calls/years/list /_calls/years/one /_calls/years/seasons"),
    :shared("/_calls/notes/list /_calls/notes/one"),
    :shared("/_calls/briefings/* /_calls/overview/*"),
    :shared_input("/_calls/lineups/add_self", "version_id"),
  ])
}

// The test above lets a `:shared` route send anything. This one plays a scene twice, changing only
// a secret, and fails if any route then sends an outsider something different.
test "only staff can tell what a member's email address is" with scenarios {
  set_time_limit(5m)
  two_worlds.run(play, worlds => {
    (coach, (bo, _)) = (signed_in("coach"), invited("bo"))
    _ = worlds.secretly_either(
      owner: coach,
      outsiders: [bo, anonymous()],
      () => coach.post_call(Server.people.invite("Ann", "ann@example.com", :member)),
      () => coach.post_call(Server.people.invite("Ann", "amy@example.com", :member)),
    )

    // The test can't make up a valid course, so Bo tries these calls here.
    add_year(coach, 2026, [0, 5])
    expect add_year(bo, 2027, [0, 5]) fails _
    lineup = Picks(coach.send(Server.lineups.of_year(2026)))
    expect bo.send(
      Server.lineups.save(2026, legs_now(coach, 2026), Edit.of(lineup, lineup))
    ) fails _
    expect move_to(bo, 2026, [0, 6]) fails _
    expect remove_year(bo, 2026) fails _
  })
}

// List what a lower role may use after `except`, so that a route that's added later is refused too.
const only_for_coaches = """
  /_calls/people/* except /_calls/people/list /_calls/people/invite /_calls/people/withdraw
  /_calls/people/set_disabled
  """

const changes_course =
  "/_calls/years/* except /_calls/years/list /_calls/years/one /_calls/years/seasons"

// This is called for each of two users, on one server. If the test can't make an export work, it
// prints a line to add here, and a release waits for that.
fn set_up_users(name: Str) -> Customer {
  (user, signed_out, coach) = (invited(name).0, invited("old-{name}").0, signed_in("coach"))
  expect signed_out.post("/_calls/sign_out", "").status() == 204
  ((clerk, _), (leaver, leaver_id)) =
    (invited("clerk-{name}", :manager), invited("left-{name}", :manager))
  set_up_notes(coach, user, leaver, name)
  change_course(coach, first_year(name) + 2)
  Customer {
    people: [user],
    staff: [copy coach, copy clerk],  // They may see every user's data.
    staff_only: [
      "/_calls/people/*",
      "/_calls/lineups/of_year /_calls/lineups/save",
      changes_course,
    ],
    refused: [
      (signed_out, "/_calls/account/me"),
      (copy clerk, only_for_coaches),
      (clerk, changes_course),
    ],
    leavers: [(leaver, coach.new_call(Server.people.set_disabled(leaver_id, true)))],
  }
}

fn with_years(scene: fn()) {
  play(() => {
    coach = signed_in("coach")
    for name in access_test.names {
      for later in 0..2 { add_year(coach, first_year(name) + later, [0, 5, 12, 20]) }
    }

    scene()
  })
}

fn first_year(name: Str) -> Int {
  if name == access_test.names[0] { 2010 } else { 2020 }
}

fn change_course(coach: TestClient, year: Int) {
  detours = [Detour { ..bypass, rejoins: 5 }, Detour { ..bypass, leaves: 7, rejoins: 9 }]
  add_year(coach, year, [0, 5, 12, 20], detours: detours)
  move_to(coach, year, [0, 6, 12, 20], detours: detours)
  remove_year(coach, year)
}

fn set_up_notes(coach: TestClient, runner: TestClient, leaver: TestClient, name: Str) {
  year = first_year(name)
  version_id = edition_of(coach, year).version_id
  runner.send(Server.lineups.add_self(version_id, 1))
  leaver.send(Server.lineups.add_self(version_id, 2))

  // These change nothing, so the test can have each user try them.
  set_lineup(coach, year, [id_of(coach, name), id_of(coach, "left-{name}"), ""])
  move_to(coach, year, [0, 5, 12, 20])

  _ = write(leaver, year, 2, 1, 2, "A last note for {name}")
  id = write(runner, year, 1, 1, 2, "The hill of {name}")
  for kind in Kind.all {
    before = runner.send(Server.notes.one(id)).writing
    _ = rewrite(runner, id, before, Writing { ..before, kind })
  }

  move_to(coach, year, [0, 6, 12, 20])
  measure_again(runner, id)
  move_to(coach, year, [0, 5, 12, 20])

  // This changes nothing, so the test can send it again.
  saved = runner.send(Server.notes.one(id))
  written = Rewriting { writing: saved.writing }
  change = Edit.of(written, Rewriting { ..written, typed_on: saved.version_id })
  _ = runner.send(Server.notes.update(id, saved.version_id, change))
  runner.send(
    Server.notes.delete(as_seen(runner, write(runner, year, 1, 3, 4, "A slip by {name}")))
  )
}
