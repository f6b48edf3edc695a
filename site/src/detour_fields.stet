// The fields for a year's detours, in the coach's forms.
import editing { Draft }
import icons { Icon }
import ../../share/course { DetourRow, max_detours }
import ../../share/detour { Detour }
import ../../share/edition { Edition }
import ../../share/road { Km }

pub view DetourFields(edit rows: Draft<List<DetourRow>>, other_years: [Edition]) {
  live all_known = known_detours(other_years)
  live taken = Set.of(measured(@rows).map(detour => detour.distances()))
  live untaken = @all_known.filter(known => not @taken.has(known.detour.distances()))

  fn add(chosen: Detour?) {
    var added = Draft<DetourRow>.blank()
    added.id.set(Random.below(1 << 50))
    if chosen is some(detour) { added.detour.set(detour) }
    @rows.push(added)
  }

  <hgroup>
    <h2>"Detours"</h2>
    <p>
      "Two detours are the same road exactly when all three distances match, whatever their names. Otherwise they share no notes."
    </p>
  </hgroup>
  for i, row in @rows {
    <fieldset class="detour">
      <legend>"Detour {i + 1}"</legend>
      <div class="name">
        <label>
          "Name"
          <input aria-label="Detour {i + 1}: name" value={edit @rows[i].detour.name} required/>
        </label>
      </div>
      <div>
        <label>
          "Leaves at road km"
          <input
            aria-label="Detour {i + 1}: leaves at road km"
            value={edit @rows[i].detour.leaves}
            required
          />
        </label>
      </div>
      <div>
        <label>
          "Rejoins at road km"
          <input
            aria-label="Detour {i + 1}: rejoins at road km"
            value={edit @rows[i].detour.rejoins}
            required
          />
        </label>
      </div>
      <div>
        <label>
          "Length in km"
          <input
            aria-label="Detour {i + 1}: length in km"
            value={edit @rows[i].detour.length}
            required
          />
        </label>
      </div>
      <button
        type="button"
        class="ghost icon"
        aria-label="Remove detour {i + 1}"
        on.click={_ = @rows.remove(i)}
      >
        <Icon name={icons.x}/>
      </button>
    </fieldset>
  }
  if @rows.size < max_detours {
    <div>
      <button type="button" on.click={add(none)}><Icon name={icons.plus}/>"Add a detour"</button>
    </div>
    if not @untaken.is_empty() {
      <h3>"Other years' detours"</h3>
      <ul class="list offers">
        for known in @untaken key known.detour.in_words() {
          <KnownDetourRow known={known} on.take={add(known.detour)}/>
        }
      </ul>
    }
  }
}

// A detour that other years take, by the name that the newest of them gives it.
data KnownDetour { detour: Detour, years: List<Int> }

fn known_detours(editions: [Edition]) -> List<KnownDetour> {
  var found = Map<(Km, Km, Km), KnownDetour>()
  for edition in editions {
    for row in edition.course.detours {
      known = KnownDetour { detour: row.detour, years: [] }
      found.get_or_insert(row.detour.distances(), known).years.push(edition.year)
    }
  }

  found.values().sorted_by(known => known.detour.leaves)
}

view KnownDetourRow(known: KnownDetour, on.take) {
  detour = known.detour

  <li>
    <div>
      {detour.name}
      <small>"{detour.in_words()} · {known.years.map(year => "{year}").join(", ")}"</small>
    </div>
    <button
      type="button"
      class="small"
      aria-label="Take it too: {detour.name}, {detour.in_words()}"
      on.click={on.take()}
    >
      "Take it too"
    </button>
  </li>
}

// The detours whose three distances make sense, even if they have yet to be named.
pub fn measured(rows: Draft<List<DetourRow>>) -> List<Detour> {
  rows.filter_map(row => {
    (leaves, rejoins) = (try row.detour.leaves.value(), try row.detour.rejoins.value())
    length = try row.detour.length.value()
    if leaves < rejoins { some(Detour { name: "Detour", leaves, rejoins, length }) } else { none }
  })
}
