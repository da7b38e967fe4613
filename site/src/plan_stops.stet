// The stops in a plan's form, each with the arrival that the plan would give it.
import calls
import editing { Draft }
import icons { Icon }
import text_search
import extra/sortable { Sortable }
import widgets/combobox { Combobox }
import ../../share/plan { Plan, PlannedStop }
import ../../src/planner { Sketch }
import ../../src/run_view { StopView }
import ../../src/stores { ListedStore }
import ./layout { Field }
import ./plan_link { InheritedDelay, LaterTrips }
import ./run_parts { UnconfirmedOffer }
import ./wording

fn sketch_of(plan: Draft<Plan>) -> Sketch? {
  follows = plan.follows.value()
  if plan.follows.is_on() and (follows?.run_id else "").is_empty() { return none }
  Sketch {
    day: try plan.day.value(),
    departs: try plan.departs.value(),
    stops: try plan.stops.value(),
    follows,
  }
}

// The driver has left for the first `fixed` stops, so those can't be changed.
pub view StopList(edit plan: Draft<Plan>, run_id: Text?, fixed: Int, listed: List<ListedStore>) {
  live store_ids = @plan.stops.map(stop => Text(stop.store_id.text()))
  live sketch = sketch_of(@plan)
  live answer = Server.planner.preview(run_id, @sketch)
  live preview = calls.keep_previous(@answer)

  fn name_of(store_id: Str) -> Text {
    listed.first_where(it => it.id == store_id)?.store.name else "A removed store"
  }

  fn outlook_at(store_id: Str) -> StopView? {
    (try @preview.value).stops.first_where(it => it.store_id == store_id)
  }

  fn add_stop(chosen: ListedStore) {
    (unloading, hours) = (chosen.store.unloading, chosen.store.hours)
    @plan.stops.push(Draft.of(PlannedStop { store_id: chosen.id, driving: 20, unloading, hours }))
  }

  fn move_stop(from: Int, to: Int) {
    moved = @plan.stops.remove(fixed + from)
    @plan.stops.insert(fixed + to, moved)
  }

  if @preview.value is some(shown) { <InheritedDelay preview={shown}/> }
  <div class="card stack">
    <div class="titled">
      <h2>"Stops"</h2>
      <small>
        "Each drive is from the stop before, so check the minutes when you move or drop a stop."
      </small>
    </div>
    for store_id in @store_ids[..min(fixed, @store_ids.size)] {
      <div class="stop fixed">
        <strong>{name_of(store_id)}</strong>
        <span class="muted row"><Icon name={icons.lock}/>"The driver has left for this stop."</span>
        <Arrival foreseen={outlook_at(store_id)}/>
      </div>
    }
    if listed.is_empty() {
      <p class="muted">
        "There's nowhere to go yet. " <a href="/stores">"Add a store"</a> " first."
      </p>
    } else if @store_ids.is_empty() {
      <p class="muted">"Add the stores in the order that the truck will reach them."</p>
    }
    <Sortable
      items={@store_ids[min(fixed, @store_ids.size)..]}
      id={store_id => store_id}
      name={store_id => name_of(store_id)}
      label="Stops"
      by_handle_only
      hidden={@store_ids.size <= fixed}
      on.move={move_stop(value.from.index, value.to.index)}
    >
      view row(store_id) {
        if @store_ids.find(store_id) is some(i) {
          name = name_of(store_id)
          <div class="stop">
            <strong>{name}</strong>
            <StopFields stop={edit @plan.stops[i]} name={name}/>
            <Arrival foreseen={outlook_at(store_id)}/>
            <button
              type="button"
              class="ghost icon"
              aria-label="Drop {name}"
              on.click={_ = @plan.stops.remove(i)}
            >
              <Icon name={icons.x}/>
            </button>
          </div>
        }
      }
    </Sortable>
    <StorePicker
      choices={listed.filter(it => not @store_ids.has(it.id))}
      on.pick={add_stop(value)}
    />
  </div>
  if @preview.value is some(shown) { <LaterTrips trips={shown.later_trips}/> }
}

view StopFields(edit stop: Draft<PlannedStop>, name: Str) {
  <div class="stop-fields">
    <Field
      label="Drive (min)"
      aria-label="Drive (min) to {name}"
      type="number"
      value={edit @stop.driving}
      required
    />
    <Field
      label="Unload (min)"
      aria-label="Unload (min) at {name}"
      type="number"
      value={edit @stop.unloading}
      required
    />
    <Field
      label="Opens"
      aria-label="{name} opens"
      type="time"
      value={edit @stop.hours.opens}
      required
    />
    <Field
      label="Closes"
      aria-label="{name} closes"
      type="time"
      value={edit @stop.hours.closes}
      required
    />
  </div>
}

view Arrival(foreseen: StopView?) {
  <div class="arrival">
    if foreseen is some(stop) {
      <strong>{wording.time_text(stop)}</strong>
      <small class={wording.stop_tone(stop)}>{wording.status_text(stop)}</small>
      <UnconfirmedOffer stop={stop}/>
    }
  </div>
}

view StorePicker(choices: List<ListedStore>, on.pick: ListedStore) {
  var typed = ""

  <div class="picker">
    <Combobox
      aria-label="Add a stop"
      placeholder="Add a stop: type a store's name"
      mode={:auto_highlight}
      no_options="No other store has that name."
      text={@typed}
      options={choices.filter(it => text_search.contains(it.store.name, @typed))}
      on.input={@typed = value}
      on.pick={
        @typed = ""
        on.pick(value)
      }
    >
      view row(choice) { "{choice.store.name} · {choice.store.hours.text()}" }
    </Combobox>
  </div>
}
