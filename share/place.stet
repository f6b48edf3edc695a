// Where something is, whichever legs and detours a year has.
import ./detour { Detour }
import ./road { Stretch }

// Some of one road. `along` is in road km, or on a detour is measured from where that leaves.
pub data Piece { detour: Detour?, along: Stretch }

pub fn Piece.is_on_same_road(self, other: Piece) -> Bool {
  match (@detour, other.detour) {
    (some(one), some(another)) => one.distances() == another.distances()
    (none, none) => true
    else => false
  }
}

// A spot, or the pieces of a stretch in the order that they're run.
pub data Place { is_spot: Bool, pieces: List<Piece> }
  where pieces.all(piece => piece.along.is_spot() == is_spot)
