// Matches this year's gaps with the people who have run them.
import server/backend { User }
import ../share/briefing { brief }
import ../share/road { Stretch }
import ./editions
import ./lineups { Run }
import ./saved_notes
import ./state { State }

// `gaps` are the parts of the run that are on this year's course and that nobody has described.
// They're measured from the run's own start, as its runner remembers them.
pub data OwnRun { run: Run, gaps: List<Stretch> }

export query from_me(user: User, db: State) -> List<OwnRun> {
  route = (editions.all(db).first() else return []).course.route()
  notes = saved_notes.all(db)
  lineups.all_runs(db, user).filter(run => run.is_own).map(run => {
    still_raced = run.leg.ruler().shared_with(route)
    gaps =
      brief(run.leg, notes).gaps.flat_map(gap => still_raced.filter_map(it => gap.clipped_to(it)))
    OwnRun { run, gaps }
  })
}
