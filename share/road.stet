// Distances along the road.

// Kilometres, exact to the metre, so that adding and subtracting them never rounds.
pub type Km = Decimal(3)

// A part of the road or of a leg. If it has no length, it's a spot, such as a corner.
pub data Stretch { from: Km, to: Km } where from <= to

pub fn Stretch.length(self) -> Km { @to - @from }
pub fn Stretch.is_spot(self) -> Bool { @from == @to }

// Whether it has the metre of road that begins at this distance.
pub fn Stretch.covers(self, metre: Km) -> Bool { @from <= metre < @to }

pub fn Stretch.overlaps(self, other: Stretch) -> Bool { @from < other.to and other.from < @to }

// The shortest stretch that has this one and all the others in it.
pub fn Stretch.extended_over(self, others: [Stretch]) -> Stretch {
  var from = @from, to = @to
  for other in others { (from, to) = (min(from, other.from), max(to, other.to)) }
  Stretch { from, to }
}

// The part that's within `bounds`. A spot on their edge is, and a stretch that only touches isn't.
pub fn Stretch.clipped_to(self, bounds: Stretch) -> Stretch? {
  (from, to) = (max(@from, bounds.from), min(@to, bounds.to))
  if from < to or (from == to and @is_spot()) { Stretch { from, to } } else { none }
}

pub fn Stretch.measured_from(self, start: Km) -> Stretch {
  Stretch { from: @from - start, to: @to - start }
}

// Makes one of any stretches that meet or overlap. They have to be in the order that they begin.
pub fn joined(stretches: [Stretch]) -> List<Stretch> {
  proved require every i in 0..stretches.size {
    every earlier in 0..i { stretches[earlier].from <= stretches[i].from }
  }

  claim every i in 1..result.size { result[i - 1].to < result[i].from }
  claim every it in result { has_ends_among(it, stretches) }
  claim every it in stretches {
    result.any(whole => whole.from <= it.from and it.to <= whole.to)
  }

  claim every metre: Km {
    if result.any(it => it.covers(metre)) { stretches.any(it => it.covers(metre)) }
  }

  var open = stretches.first() else return []
  var found = List<Stretch>()
  for next in stretches {
    if next.from > open.to {
      found.push(open)
      open = next
    } else {
      open = Stretch { from: open.from, to: max(open.to, next.to) }
    }
  }

  found.push(open)
  found
}

// It begins with all of one of the parts, and ends where one does.
spec fn has_ends_among(whole: Stretch, parts: [Stretch]) -> Bool {
  parts.any(it => it.from == whole.from and it.to <= whole.to)
    and parts.any(it => it.to == whole.to)
}

// As in "3.0" or "21.097". It drops only zeros, so the figures on a screen add up.
pub fn figure(distance: Km) -> Text {
  digits = distance.text().without_trailing_zeros()
  if digits.has('.') { "{digits}" } else { "{digits}.0" }
}

pub fn km(distance: Km) -> Text { "{figure(distance)} km" }

pub fn span(stretch: Stretch) -> Text {
  if stretch.is_spot() { return km(stretch.from) }

  // A dash is hard to read beside a minus sign.
  joiner = if stretch.from < 0 { " to " } else { "–" }
  "{figure(stretch.from)}{joiner}{km(stretch.to)}"
}

expect km(3) == "3.0 km" and km(10) == "10.0 km" and km(0) == "0.0 km"
expect km(21.097) == "21.097 km" and km(-0.25) == "-0.25 km"
expect span(Stretch { from: -1.2, to: -0.6 }) == "-1.2 to -0.6 km"
