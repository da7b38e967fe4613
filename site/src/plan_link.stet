// The part of a plan's form that has its run follow another.
import calls
import editing { Draft }
import text_search
import widgets/combobox { Option, SelectField }
import ../../share/plan { Plan }
import ../../src/planner
import ./layout { Field }

pub view LinkFields(edit plan: Draft<Plan>, run_id: Text?, has_started: Bool) {
  <label>
    <input type="checkbox" checked={edit @plan.follows} disabled={has_started}/>
    "This run follows another"
  </label>
  if @plan.follows.is_on() {
    <fieldset class="fields" aria-label="The link" disabled={has_started}>
      <RunPicker plan={edit @plan} run_id={run_id}/>
      <Field
        label="Drive back to the depot (min)"
        type="number"
        value={edit @plan.follows.driving}
        required
      />
      <Field
        label="Reloading (min)"
        type="number"
        value={edit @plan.follows.reloading}
        required
      />
    </fieldset>
  }
}

view RunPicker(edit plan: Draft<Plan>, run_id: Text?) {
  live day = @plan.day.value()
  live chosen = Text(@plan.follows.run_id.text())
  live answer = Server.planner.runs_to_follow(run_id, @day, @chosen)
  live runs = calls.keep_previous(@answer)
  live options = @runs.value.map(all => all.map(it => Option { value: it.id, label: it.name }))
  var typed = ""

  <div>
    <label>
      "The run before"
      <SelectField
        value={edit @plan.follows.run_id}
        options={@options.map(all => all.filter(it => text_search.contains(it.label, @typed)))}
        saved={@options?.first_where(it => it.value == @chosen)}
        placeholder="Type a truck's name"
        no_options="No run on this day or the day before has that name."
        on.search={@typed = value}
        required
      />
    </label>
  </div>
}
