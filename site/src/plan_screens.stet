// The screens where a dispatcher plans a run, and changes its plan.
import drafts
import editing { Draft }
import router
import time { Date }
import ../../share/plan { Plan }
import ../../src/board
import ../../src/planner { Driver }
import ../../src/planning
import ../../src/stores { ListedStore }
import ./layout { Field, Shell }
import ./plan_link { LinkFields }
import ./plan_stops { StopList }

view NewRunScreen(day: Date? = none) at "/plan" in Shell {
  live today = await Server.planner.today()
  live drivers = await Server.planner.drivers()
  live listed = await Server.stores.list()

  <title>"Plan a run"</title>
  <h1>"Plan a run"</h1>
  <NewRunForm day={max(day else @today, @today)} model={none} drivers={@drivers} listed={@listed}/>
}

view RepeatRunScreen(id: Text) at "/runs/{id}/again" in Shell {
  live model = await Server.planning.saved_plan(id)
  live today = await Server.planner.today()
  live drivers = await Server.planner.drivers()
  live listed = await Server.stores.list()

  <title>"Plan this run again"</title>
  <h1>"Plan this run again"</h1>
  <NewRunForm
    day={max(@model.day.plus_days(1) else @today, @today)}
    model={Plan { ..@model, follows: none }}
    drivers={@drivers}
    listed={@listed}
  />
}

view NextTripScreen(id: Text) at "/runs/{id}/next" in Shell {
  live before = await Server.planning.saved_plan(id)
  live today = await Server.planner.today()
  live drivers = await Server.planner.drivers()
  live listed = await Server.stores.list()

  <title>"Plan the next trip"</title>
  <h1>"Plan the next trip"</h1>
  <NewRunForm
    day={max(@before.day, @today)}
    model={none}
    before={(copy id, copy @before)}
    drivers={@drivers}
    listed={@listed}
  />
}

// `before` has the id and the plan of a run that this one is to follow.
view NewRunForm(
  day: Date,
  model: Plan?,
  before: (Text, Plan)? = none,
  drivers: List<Driver>,
  listed: List<ListedStore>,
) {
  var draft = Draft<Plan>.blank().preset((edit new) => {
    if model is some(plan) { new.set(plan) }
    if before is some((id, plan)) {
      new.truck.set(plan.truck)
      new.driver_id.set(plan.driver_id)
      new.follows.switch(true)
      new.follows.run_id.set(id)
    }

    new.day.set(day)
  })

  <form
    class="wide-form"
    edits={edit @draft}
    key="new"
    on.submit={
      id = await Server.planning.create(form)
      router.push("/runs/{id}")
    }
  >
    <drafts.Autosave name="plan"/>
    <TruckFields plan={edit @draft} drivers={drivers} has_started={false}/>
    <LinkFields plan={edit @draft} run_id={none} has_started={false}/>
    <StopList plan={edit @draft} run_id={none} fixed={0} listed={listed}/>
    <footer>
      <button
        type="button"
        on.click={
          form.reset()
          router.push("/board")
        }
      >
        "Cancel"
      </button>
      <button class="primary">"Put it on the board"</button>
    </footer>
  </form>
}

view EditRunScreen(id: Text) at "/runs/{id}/plan" in Shell {
  live detail = await Server.board.one_run(id)
  live drivers = await Server.planner.drivers()
  live listed = await Server.stores.list()
  live fixed = @detail.run.stops.count(it => it.has_driver_left)
  var draft = Draft.of(@detail.plan)

  <title>"Change the plan"</title>
  <hgroup>
    <h1>"Change the plan"</h1>
    <p>
      "If you drop a stop, change its hours or move it to another day's opening, any offer from that store lapses."
    </p>
  </hgroup>
  <form
    class="wide-form"
    edits={edit @draft}
    key={id}
    on.submit={
      await Server.planning.update(id, form)
      router.push("/runs/{id}")
    }
  >
    <drafts.Autosave name="plan"/>

    // If the driver sets out while a part is being changed, it stays unlocked so that it can be put
    // back.
    is_start_as_saved =
      @draft.day.value() == @detail.plan.day and @draft.departs.value() == @detail.plan.departs
    <TruckFields
      plan={edit @draft}
      drivers={@drivers}
      has_started={@fixed > 0 and is_start_as_saved}
    />
    is_link_as_saved = @draft.follows.is_on() == (@detail.plan.follows is not none)
      and @draft.follows.value() == @detail.plan.follows
    <LinkFields plan={edit @draft} run_id={id} has_started={@fixed > 0 and is_link_as_saved}/>
    <StopList
      plan={edit @draft}
      run_id={id}
      fixed={min(@fixed, stops_as_saved(@draft, @detail.plan))}
      listed={@listed}
    />
    <footer>
      <button
        type="button"
        on.click={
          form.reset()
          router.push("/runs/{id}")
        }
      >
        "Cancel"
      </button>
      <button class="primary">"Save the plan"</button>
    </footer>
  </form>
}

// How many stops at the start of the draft haven't been changed.
fn stops_as_saved(draft: Draft<Plan>, saved: Plan) -> Int {
  var count = 0
  while count < min(draft.stops.size, saved.stops.size)
      and draft.stops[count].value() == saved.stops[count] {
    count += 1
  }

  count
}

view TruckFields(edit plan: Draft<Plan>, drivers: List<Driver>, has_started: Bool) {
  <div class="fields">
    <Field label="Truck" value={edit @plan.truck} required/>
    <div>
      <label>
        "Driver"
        <select value={edit @plan.driver_id} required>
          <option value="">
            if drivers.is_empty() { "Add one under People" } else { "Choose a driver" }
          </option>
          for driver in drivers { <option value={driver.id}>{driver.name}</option> }
        </select>
      </label>
    </div>
    <Field label="Day" type="date" value={edit @plan.day} required disabled={has_started}/>
    <Field
      label="Leaves the depot"
      type="time"
      value={edit @plan.departs}
      required
      disabled={has_started}
    />
  </div>
}
