// What has become of a leg since someone saw it. The server and the page both go by this.
import ./course { Leg }
import ./edition { Edition }

// A leg is compared with the one that now has its number. Names make no difference.
pub type LegNow =
  | unchanged
  // It has other ends or detours, and overlaps the old one in road km. So it could be what the
  // coach meant all along.
  | corrected(edition: Edition, leg: Leg)
  // The two don't overlap, as when a forgotten handover has been added before it.
  | other_road
  | gone

// `current` is the leg's year as it stands, or none if that has been removed.
pub fn LegNow.new(was: Leg, current: Edition?) -> LegNow {
  edition = current else return :gone
  leg = edition.course.leg(was.number) else return :gone
  if not leg.road.overlaps(was.road) { return :other_road }
  if leg.route().is_same_way(was.route()) { :unchanged } else { :corrected(edition, leg) }
}
