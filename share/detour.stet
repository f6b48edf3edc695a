// A detour is a road that one year takes in place of some of the main road.
import ./course { PlaceName, RoadKm }
import ./road { Km, Stretch, km, span }

pub type DetourKm = Km where 0.001 <= it <= 100, "Enter a length from 0.001 to 100 km."

// `leaves` and `rejoins` are on the main road. `length` is its own, and may be the shorter way.
pub data Detour { name: PlaceName, leaves: RoadKm, rejoins: RoadKm, length: DetourKm }

// Two detours are the same road exactly when these match.
pub fn Detour.distances(self) -> (Km, Km, Km) { (@leaves, @rejoins, @length) }

// How much further it makes the run. That's below zero for a shortcut.
pub fn Detour.extra(self) -> Km { @length - (@rejoins - @leaves) }

pub fn Detour.bypassed(self) -> Stretch { Stretch { from: @leaves, to: @rejoins } }

// As in "3.2 km in place of road 4.0–6.0 km".
pub fn Detour.in_words(self) -> Text { "{km(@length)} in place of road {span(@bypassed())}" }

pub fn names_of(detours: [Detour]) -> Text { detours.map(detour => detour.name).join(" and ") }
