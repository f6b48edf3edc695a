// Matches this year's gaps with the people who have run them.
import server/backend { User }
import ../share/briefing { brief, part_on }
import ../share/road { Stretch }
import ./access
import ./lineups { Run }
import ./state { State }

// `gaps` are the parts of the run that are on this year's course and that nobody has described.
// They're measured from the run's own start, as its runner remembers them.
pub data OwnRun { run: Run, gaps: List<Stretch> }

export query from_me(user: User, db: State) -> List<OwnRun> {
  road = (access.editions(db).first() else return []).course.road()
  notes = access.all_notes(db)
  lineups.all_runs(db, user).filter(run => run.is_own).map(run => {
    still_raced = part_on(run.leg.road, road) else return OwnRun { run, gaps: [] }
    gaps = brief(run.leg, notes).gaps.filter_map(gap => gap.clipped_to(still_raced))
    OwnRun { run, gaps }
  })
}
