// A year's lineup, and the form in which it's picked.
import ./course { Leg, max_legs }

pub data Slot { key leg: Int, runner_id: Text? }

// A lineup as its form holds it. The page keeps the legs that it showed at the first choice in
// `chosen_for`, so that they come back with the choices after a reload.
pub data Picks { slots: List<Slot>, chosen_for: List<Leg>? = none }

// There's a slot for every leg that a year could have. Otherwise cutting a leg would remove a row
// from under a draft, and none of its choices could be brought back.
pub fn Picks.new(lineup: [Slot]) -> Picks {
  slots = List.filled_by(max_legs, i => Slot { leg: i + 1, runner_id: lineup.get(i)?.runner_id })
  Picks { slots }
}
