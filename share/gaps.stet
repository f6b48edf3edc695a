// Finds the stretches that nobody has described.
import ./road { Km, Stretch }

// Returns what's left of the distance from 0 to `length`. A spot divides a gap in two.
pub fn gaps_between(described: [Stretch], length: Km) -> List<Stretch> {
  proved require every i in 0..described.size {
    every earlier in 0..i { described[earlier].from <= described[i].from }
  }

  proved require every stretch in described { stretch.to <= length }

  claim every metre: Km {
    if 0 <= metre < length {
      result.any(gap => gap.covers(metre)) != described.any(it => it.covers(metre))
    }
  }

  claim every gap in result { 0 <= gap.from < gap.to <= length }
  claim every i in 1..result.size { result[i - 1].to <= result[i].from }

  var gaps = List<Stretch>(), reached: Km = 0
  for done, stretch in described {
    invariant reached >= 0 and (reached == 0 or reached <= length)
    invariant every gap in gaps { 0 <= gap.from < gap.to <= reached }
    invariant every i in 1..gaps.size { gaps[i - 1].to <= gaps[i].from }
    invariant every gap in gaps {
      every later in described[done..] { gap.to <= later.from }
    }

    invariant every earlier in described[..done] { earlier.to <= reached }
    invariant every metre: Km {
      if 0 <= metre < reached {
        gaps.any(gap => gap.covers(metre)) != described[..done].any(it => it.covers(metre))
      }
    }

    if stretch.from > reached { gaps.push(Stretch { from: reached, to: stretch.from }) }
    reached = max(reached, stretch.to)
  }

  if reached < length { gaps.push(Stretch { from: reached, to: length }) }
  gaps
}
