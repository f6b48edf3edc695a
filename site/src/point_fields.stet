// The fields for a year's start, handovers and finish, in the coach's forms.
import editing { Draft }
import icons { Icon }
import ../../share/course { Point, max_legs }
import ../../share/detour { Detour }
import ../../share/road { km }
import ../../share/typed_course { leg_length }

pub view PointFields(edit points: Draft<List<Point>>, detours: [Detour]) {
  fn split_after(index: Int) {
    var added = Draft<Point>.blank()
    added.id.set(Random.below(1 << 50))
    @points.insert(index + 1, added)
  }

  <p class="muted">
    "Measure every year from the same km 0, such as the first year's start line. If the start has moved, give its own distance from there, with a minus if it's further back. Measure along the main road, and leave out any detours."
  </p>
  <ol>
    for i, point in @points {
      is_finish = i == @points.size - 1
      title: Text = if i == 0 { "Start" } else if is_finish { "Finish" } else { "Handover {i}" }
      <li>
        <div class="point">
          <strong>{title}</strong>
          <div>
            <input
              aria-label="{title}: place"
              placeholder="Place"
              value={edit @points[i].name}
              required
            />
          </div>
          <div>
            <label class="input">
              <input aria-label="{title}: road km" value={edit @points[i].km} required/>
              <span>"km"</span>
            </label>
          </div>
          if @points.size > 2 {
            <button
              type="button"
              class="ghost icon"
              aria-label="Remove {title}"
              on.click={_ = @points.remove(i)}
            >
              <Icon name={icons.x}/>
            </button>
          }
        </div>
        if not is_finish {
          <div class="between">
            <span class="leg-length">
              "Leg {i + 1}{length_between(point, @points[i + 1], detours)}"
            </span>
            if @points.size <= max_legs {
              <button
                type="button"
                class="link"
                aria-label="Split leg {i + 1}"
                on.click={split_after(i)}
              >
                "Split with a handover"
              </button>
            }
          </div>
        }
      </li>
    }
  </ol>
}

// This is empty until both points have distances that are in order, and the leg's detours fit.
fn length_between(start: Draft<Point>, finish: Draft<Point>, typed: [Detour]) -> Text {
  (some(from), some(to)) = (start.km.value(), finish.km.value()) else return ""
  length = leg_length(from, to, typed) else return ""
  " · {km(length)}"
}
