// Says where a note's place falls in one year.
import ../../share/detour { names_of }
import ../../share/edition { Edition }
import ../../share/place { Place }
import ../../share/road { span }
import ../../share/route { Route }

// Where a place on the road falls in one year's legs.
pub fn whereabouts(edition: Edition, place: Place) -> Text {
  parts = edition.course.legs().flat_map(leg => {
    ruler = leg.ruler()
    ruler.parts_of(place)
      .map(at => "leg {leg.number} at {span(at)}{ruler.place_at(at).on_detours()}")
  })

  if parts.is_empty() { return "off the course{place.on_detours()}" }
  found = parts.join(", then ")
  if other_route_remark(edition.course.route(), place) is some(words) {
    "{found}. {words}."
  } else {
    found
  }
}

// What to say of a note that's on this route, if some of it is on another.
pub fn other_route_remark(route: Route, place: Place) -> Text? {
  if not route.avoids_some_of(place) { return none }
  others = place.detours().filter(detour => not route.takes(detour))
  if others.is_empty() {
    "Partly on another route"
  } else {
    "Partly on another route ({names_of(others)})"
  }
}
