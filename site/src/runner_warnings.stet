// Names the runners whom a move would put on other road, or take out of the lineup.
import ../../share/course { Course, Leg }
import ../../share/lineup { Slot }
import ../../share/road { span }
import ../../src/people { Person }

pub view MovedRunners(saved: Course, typed: Course, lineup: [Slot], everyone: [Person]) {
  for slot in lineup {
    (some(was), some(now)) = (saved.leg(slot.leg), typed.leg(slot.leg)) else continue
    if not was.ruler().shared_with(now.route()).is_empty() { continue }
    runner = everyone.first_where(person => slot.runner_id == person.id) else continue
    <p class="alert warning" role="alert">
      "{runner.name} keeps leg {slot.leg}, but goes from {in_full(was)} to {in_full(now)}, which share no road. Check the lineup afterwards."
    </p>
  }
}

fn in_full(leg: Leg) -> Text {
  detours = leg.detours.map(detour => ", with {detour.name}, {detour.in_words()}")
  "“{leg.ends()}” ({span(leg.road)}{detours.join("")})"
}

pub view CutRunners(cut: [Slot], everyone: [Person]) {
  for slot in cut {
    runner = everyone.first_where(person => slot.runner_id == person.id) else continue
    <p class="alert warning" role="alert">
      "{runner.name} will leave the lineup, since there will be no leg {slot.leg}."
    </p>
  }
}
