// One run in full, for a dispatcher.
import calls
import fields
import locale
import extra/data_table
import widgets/dialog
import ../../share/plan { max_stops }
import ../../src/board { RunDetail }
import ../../src/planning
import ../../src/run_view { StopView }
import ./layout { Shell }
import ./run_parts { LinkedRun, Rescue, RunBadges, TurnaroundTimes }
import ./timeline { Timeline }
import ./wording { minutes_text }

view RunScreen(id: Text) at "/runs/{id}" in Shell {
  live detail = await Server.board.one_run(id)
  live run = @detail.run

  <title>{@run.truck}</title>
  <header>
    <hgroup>
      <div class="row"><h1>{@run.truck}</h1><RunBadges run={@run}/></div>
      <p>
        "{locale.date(@run.day, :full)} · "
        if @run.driver is some(driver) { "{driver} · " }
        {wording.progress_text(@run)}
      </p>
    </hgroup>
    <RunButtons detail={@detail}/>
  </header>
  if @run.follows is not none or @detail.follower is not none {
    <div>
      <LinkedRun label="Follows" run={@run.follows}/>
      <TurnaroundTimes turnaround={@run.turnaround} departs={@run.departs}/>
      <LinkedRun label="Followed by" run={@detail.follower}/>
    </div>
  }
  <Rescue run={@run}/>
  <div class="card stack"><Timeline detail={@detail}/></div>
  <StopTable stops={@run.stops}/>
}

view RunButtons(detail: RunDetail) {
  live id = detail.run.id
  live decision = calls.deciding_on(detail.plan)

  <div class="row">
    <a class="button ghost" href="/runs/{@id}/again">"Plan again"</a>
    if detail.can_plan_next_trip {
      <a class="button ghost" href="/runs/{@id}/next">"Plan its next trip"</a>
    }
    if detail.run.verdict is not :finished | :called_off {
      <button
        class="ghost"
        on.click={
          warning = "Its driver and stores will see that it's off. This can't be undone."
          if await dialog.confirm(
            "Call off this run?",
            detail: warning,
            accept: "Call it off",
            decline: "Keep it",
            is_destructive: true,
          ) {
            await Server.planning.call_off(@id, @decision.seen)
          }
        }
      >
        "Call off"
      </button>
      <a class="button primary" href="/runs/{@id}/plan">"Change the plan"</a>
    }
  </div>
}

data Row {
  name: Text,
  hours: Text,
  planned: Text,
  expected: Text,
  delay: Text,
  leaves: Text,
  remark: Text,
}

Row is fields.Fields

fn Row.new(stop: StopView) -> Row {
  is_ahead = wording.is_ahead(stop)
  Row {
    name: stop.name,
    hours: stop.hours.text(),
    planned: stop.planned.clock,
    expected: if is_ahead { stop.arrives.clock } else { "–" },
    delay: if is_ahead { wording.delay_text(stop, :stop_table) else "–" } else { "–" },
    leaves: if is_ahead { stop.leaves.clock } else { wording.time_text(stop) },
    remark: remark_on(stop),
  }
}

fn remark_on(stop: StopView) -> Text {
  var remarks: List<Text> = [wording.status_text(stop)]
  absorbed = min(stop.arrives.minute, stop.opens.minute) - stop.planned.minute
  if wording.is_ahead(stop) and absorbed > 0 {
    remarks.push("Absorbs {minutes_text(absorbed)} of delay")
  }

  if stop.reply is :offered(_, _) | :declined(_) { remarks.push(wording.reply_text(stop)) }
  remarks.join(" · ")
}

// The rows are in the order of the drive, so they can't be sorted.
view StopTable(stops: List<StopView>) {
  live columns = [
    data_table.column("name", "Stop", sortable: false),
    data_table.column("hours", "Hours", sortable: false),
    data_table.column("planned", "Planned", sortable: false),
    data_table.column("expected", "Expected", sortable: false),
    data_table.column("delay", "Delay", sortable: false),
    data_table.column("leaves", "Leaves", sortable: false),
    data_table.column("remark", "Outlook", sortable: false, cell_class: "wrap"),
  ]
  live table = data_table.table(
    stops.map(it => Row(it)),
    row => row.name,
    @columns,
    data_table.Query { page_size: max_stops },
  )

  <data_table.Table table={@table} label="Stops"/>
}
