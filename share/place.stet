// Where something is, whichever legs and detours a year has.
import ./detour { Detour, names_of }
import ./road { Km, Stretch, span }

// Some of one road. `along` is in road km, or on a detour is measured from where that leaves.
pub data Piece { detour: Detour?, along: Stretch }

pub fn Piece.is_on_same_road(self, other: Piece) -> Bool {
  match (@detour, other.detour) {
    (some(one), some(another)) => one.distances() == another.distances()
    (none, none) => true
    else => false
  }
}

// In road km, for a chart or a sort. A detour is squeezed into the road that it bypasses.
fn Piece.on_road(self) -> Stretch {
  detour = @detour else return @along
  (bypassed, length) = (detour.bypassed().length().units, detour.length.units)
  from = Km.units(@along.from.units * bypassed / length)
  to = if @along.is_spot() { from } else { Km.units((@along.to.units * bypassed).ceil_div(length)) }
  Stretch { from: detour.leaves + from, to: detour.leaves + to }
}

// A spot, or the pieces of a stretch in the order that they're run.
pub data Place { is_spot: Bool, pieces: List<Piece> }
  where pieces.all(piece => piece.along.is_spot() == is_spot)

// The detours that it's on.
pub fn Place.detours(self) -> List<Detour> { @pieces.filter_map(piece => piece.detour) }

pub fn Place.has_main_road(self) -> Bool { @pieces.any(piece => piece.detour is none) }

pub fn Place.on_road(self) -> Stretch {
  Stretch { from: @pieces[0].on_road().from, to: @pieces[@pieces.size - 1].on_road().to }
}

// A key that sorts places along the road.
pub fn Place.order(self) -> (Km, Km) {
  at = @on_road()
  (at.from, at.to)
}

// As in "3.0–4.0 km, then 0.0–1.5 km along Bypass".
pub fn Place.in_words(self) -> Text {
  words = @pieces.map(piece => {
    if piece.detour is some(it) { "{span(piece.along)} along {it.name}" } else { span(piece.along) }
  })

  words.join(", then ")
}

// As in ", on Bypass". It's empty for a place that's all on the main road.
pub fn Place.on_detours(self) -> Text {
  detours = @detours()
  if detours.is_empty() { return "" }
  if @has_main_road() { ", partly on {names_of(detours)}" } else { ", on {names_of(detours)}" }
}
