// Turns a distance into the time that a runner's watch will show there.
import ../../share/road { Km }

pub data Pace { seconds_per_km: Int }

// Reads minutes and seconds per kilometre, as in "3:20".
pub fn read(text: Str) -> Pace? {
  (before, some(after)) = text.trim().cut(':') else return none
  (minutes, seconds) = (try before.parse_digits(10), try after.parse_digits(10))
  if not (1 <= minutes < 60 and seconds < 60 and after.size == 2) { return none }
  Pace { seconds_per_km: minutes * 60 + seconds }
}

// To the nearest second, as in "8:05" or "1:02:30".
pub fn Pace.time_at(self, distance: Km) -> Text {
  total = (distance.units * @seconds_per_km + 500) / 1_000
  (hours, minutes, seconds) = (total / 3_600, total / 60 % 60, (total % 60).zero_pad(2))
  if hours == 0 { "{minutes}:{seconds}" } else { "{hours}:{minutes.zero_pad(2)}:{seconds}" }
}

test "a pace gives the time at each distance" {
  expect read(" 3:20 ")?.time_at(2.425) == "8:05"
  expect read("3:00")?.time_at(21.098) == "1:03:18"
  expect read(each("", "3", "3:2", "3:60", "0:00", "-3:20", "3.20")) is none
}
