// Where a coach or a manager says who runs each leg.
import calls { Seen }
import drafts
import editing { Draft }
import router
import text_search
import widgets/combobox { Option }
import ../../share/course { Leg }
import ../../share/detour { names_of }
import ../../share/lineup { Picks }
import ../../share/road { km }
import ../../src/lineups
import ../../src/people { Person }
import ../../src/years
import ./layout { Shell }

view LineupScreen(year: Int) at "/course/{year}/lineup" in Shell {
  live edition = await Server.years.one(year)
  live lineup = await Server.lineups.of_year(year)
  live everyone = await Server.people.list()
  live team = as_options(@everyone)
  live legs = @edition.course.legs()
  live legs_seen = @draft.chosen_for.value() else @legs
  var draft = Draft.of(Picks(@lineup))
  var has_new_legs = false

  task remember_legs {
    restart on @draft.slots

    if @draft.chosen_for.value() is none { @has_new_legs = false }  // as after Discard
    has_chosen = @draft.slots.value() != Picks(@lineup).slots
    @draft.chosen_for.set(if has_chosen { some(@legs_seen) } else { none })
  }

  // Once they've been told of a change, their choices are for the new legs.
  fn tell_of_change(seen: List<Leg>) {
    @has_new_legs = seen != @legs
    if not @has_new_legs { return }
    @draft.chosen_for.set(@legs)
    for i in @legs.size..@draft.slots.size { @draft.slots[i].runner_id.set(none) }
  }

  <title>"The {year} lineup"</title>
  <hgroup>
    <h1>"The {year} lineup"</h1>
    <p>"Each runner can write notes on their own leg. Leave a leg empty if you don't know yet."</p>
  </hgroup>
  <form
    class="card full"
    edits={edit @draft}
    key={year}
    on.submit={
      // The form may stop this press itself, for a change to the lineup, and then no catch runs.
      seen = @legs_seen
      tell_of_change(seen)

      // allow(unchecked-edit): a refresh doesn't change the legs that they chose for.
      await Server.lineups.save(@edition.year, Seen.of(seen), form) catch error {
        tell_of_change(seen)
        fail error
      }

      router.push("/course/{year}")
    }
  >
    <div class="tiles">
      for i, slot in @draft.slots {
        leg = @edition.course.leg(slot.leg.value() else 0) else continue
        <RunnerField
          leg={leg}
          team={@team}
          saved_id={@lineup.get(i)?.runner_id}
          runner_id={edit @draft.slots[i].runner_id}
        />
      }
    </div>
    if @has_new_legs {
      <p class="alert warning" role="alert">
        "The legs have changed since you chose these runners. Check the new ones above, and save again."
      </p>
    }
    <drafts.Autosave name="lineup"/>
    <footer>
      <button class="primary">"Save lineup"</button>
      <button
        type="button"
        on.click={
          form.reset()
          router.push("/course/{year}")
        }
      >
        "Cancel"
      </button>
    </footer>
  </form>
}

// `saved_id` is who has the leg in the lineup as it stands.
view RunnerField(leg: Leg, team: List<Option>, saved_id: Text?, edit runner_id: Draft<Text?>) {
  var search = ""

  <div>
    <label for="runner-{leg.number}">"Leg {leg.number}"</label>
    // When the form asks whose choice to keep, it quotes an input's saved value, which here is an
    // id. It quotes nothing for this group, whose last line is shown only with that question.
    <div class="runner" role="group" form-part={edit @runner_id}>
      <combobox.SelectField
        id="runner-{leg.number}"
        placeholder="Nobody yet"
        value={edit @runner_id}
        saved={team.first_where(option => option.value == @runner_id.text())}
        options={team.filter(option => text_search.contains(option.label, @search))}
        on.search={@search = value}
      />
      <small class="theirs">
        if saved_id is none {
          "Someone else has changed this leg, which is now empty."
        } else if team.first_where(option => option.value == saved_id) is some(runner) {
          "Someone else has put {runner.label} on this leg."
        }
      </small>
    </div>
    <small class="muted">
      "{leg.ends()} · {km(leg.length())}"
      if not leg.detours.is_empty() { " · by {names_of(leg.detours)}" }
    </small>
  </div>
}

// Two people with the same name are told apart by their addresses.
fn as_options(everyone: [Person]) -> List<Option> {
  options = everyone.map(person => {
    is_shared = everyone.count(other => other.name == person.name) > 1
    label: Text = if is_shared { "{person.name} ({person.email})" } else { person.name }
    Option { value: person.id, label }
  })

  options.sorted_by(option => text_search.fold(option.label))
}
