// The part of a plan's form that has its run follow another, and what comes of its links.
import calls
import editing { Draft }
import text_search
import widgets/combobox { Option, SelectField }
import ../../share/plan { Plan }
import ../../src/planner { LaterTrip, Preview }
import ./layout { Field }
import ./run_parts { TurnaroundTimes }
import ./wording { minutes_text }

pub view LinkFields(edit plan: Draft<Plan>, run_id: Text?, has_started: Bool) {
  <label>
    <input type="checkbox" checked={edit @plan.follows} disabled={has_started}/>
    "This run follows another"
  </label>
  if @plan.follows.is_on() {
    <fieldset class="fields" aria-label="The link" disabled={has_started}>
      <RunPicker plan={edit @plan} run_id={run_id}/>
      <Field label="Drive back (min)" type="number" value={edit @plan.follows.driving} required/>
      <Field label="Reloading (min)" type="number" value={edit @plan.follows.reloading} required/>
    </fieldset>
  }
}

view RunPicker(edit plan: Draft<Plan>, run_id: Text?) {
  live day = @plan.day.value()
  live chosen = Text(@plan.follows.run_id.text())
  live answer = Server.planner.runs_to_follow(run_id, @day, @chosen)
  live runs = calls.keep_previous(@answer)
  live options = @runs.value.map(all => all.map(it => Option { value: it.id, label: it.name }))
  var typed = ""

  <div class="run-picker">
    <label>
      "The run before"
      <SelectField
        value={edit @plan.follows.run_id}
        options={@options.map(all => all.filter(it => text_search.contains(it.label, @typed)))}
        saved={@options?.first_where(it => it.value == @chosen)}
        placeholder="Type a truck's name"
        no_options="No run on this day or the day before has that name."
        on.search={@typed = value}
        required
      />
    </label>
  </div>
}

pub view InheritedDelay(preview: Preview) {
  if preview.refusal is some(reason) { <p class="alert warning" role="status">{reason}</p> }
  if preview.inherited is some(inherited) {
    <div class="titled inherited" role="status">
      <strong class.warning={inherited.delay > 0}>
        if inherited.delay == 0 {
          "It inherits no delay."
        } else {
          "It inherits {minutes_text(inherited.delay)} of delay."
        }
      </strong>
      <TurnaroundTimes turnaround={inherited.turnaround} departs={inherited.departs}/>
    </div>
  }
}

pub view LaterTrips(trips: List<LaterTrip>) {
  if not trips.is_empty() {
    <div class="card stack later-trips">
      <h2>"Later trips, with this plan"</h2>
      <ul class="list">
        for trip in trips {
          <li>
            <div>
              {trip.name}
              <small>
                "Expected out at {trip.departs.clock}"
                if trip.delay > 0 { ", {minutes_text(trip.delay)} behind" }
                for miss in trip.misses { " · {miss.store} misses by {minutes_text(miss.minutes)}" }
              </small>
            </div>
            <span class="badge {wording.verdict_tone(trip.verdict)}">
              {wording.verdict_label(trip.verdict)}
            </span>
          </li>
        }
      </ul>
    </div>
  }
}
