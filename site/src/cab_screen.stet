// A driver's screen, which is made for a phone.
import calls { Seen }
import icons { Icon }
import locale
import widgets/dialog { Dialog }
import ../../share/holdups { has_standing_report, may_report }
import ../../src/cab { CabRun, MinutesAgo }
import ../../src/run_view { RunView, StopView, Time }
import ./layout { FormButtons, Shell }
import ./run_parts {
  CardHead, PhoneLink, Rescue, Route, RunBadges, TurnaroundTimes, UnconfirmedOffer,
}
import ./wording { minutes_text }

view CabScreen() at "/cab" in Shell {
  live shown = await Server.cab.my_runs()

  <title>"Your runs"</title>
  <hgroup><h1>"Your runs"</h1><p>"It's {@shown.now.clock} at the depot"</p></hgroup>
  if @shown.runs.is_empty() {
    <div class="empty">
      <Icon name={icons.coffee}/>
      <h2>"Nothing to drive"</h2>
      <p>"A run will appear here as soon as a dispatcher gives you one."</p>
    </div>
  }
  for mine in @shown.runs key mine.run.id { <RunCard mine={mine} now={@shown.now}/> }
}

view RunCard(mine: CabRun, now: Time) {
  live run = mine.run

  <article class="card stack" aria-label={@run.truck}>
    <CardHead>
      view title() { "{@run.truck}" }
      view progress() {
        "{locale.date(@run.day, :month_and_day)} · {wording.progress_text(@run)}"
      }
      view badges() { <RunBadges run={@run}/> }
    </CardHead>
    <TurnaroundTimes turnaround={@run.turnaround} departs={@run.departs}/>
    if @run.turnaround?.is_on_earlier_trip == true {
      <div class="alert" role="status">
        "You can't check in or report a hold-up until the truck's earlier trip has finished."
      </div>
    } else if may_report(@run.holdup, mine.is_too_early)
        and @run.stops.first_where(it => wording.is_ahead(it)) is some(stop) {
      <div class="spotlight">
        <CurrentStop stop={stop}/>
        if mine.is_too_early {
          <DepotHoldupForm run={@run} now={now}/>
        } else {
          <Controls key={@run.check_ins} mine={mine} stop={stop} now={now}/>
        }
      </div>
    }
    <Rescue run={@run}/>
    <Route run={@run}/>
  </article>
}

view CurrentStop(stop: StopView) {
  <div class="titled">
    <small>
      if stop.has_driver_left { "This stop" } else { "First stop" }
    </small>
    <p class="figure">"{stop.name}, {stop.arrives.clock}"</p>
    <p>
      "Open {stop.hours.text()} · "
      <strong class={wording.stop_tone(stop)}>{wording.status_text(stop)}</strong>
    </p>
    <UnconfirmedOffer stop={stop}/>
    <p class="muted">"{stop.directions} " <PhoneLink phone={stop.phone}/></p>
  </div>
}

view Controls(mine: CabRun, stop: StopView, now: Time) {
  live place: Text = if mine.run.check_ins == 0 { "the depot" } else { stop.name }
  var is_checking_in = false

  // `calls.deciding_on` would take a change that comes with the answer to a hold-up for the
  // driver's own. This only moves on once they've been told to look again.
  var looked_at = mine.departure
  var must_look_again = false

  // A handler keeps the `mine` that it began with, so it takes a task to see the latest.
  task look_again {
    run while @must_look_again

    @looked_at = mine.departure
    @must_look_again = false
  }

  fn check_in(typed: CheckInFields) {
    // allow(unchecked-edit): a refresh doesn't change `looked_at`.
    seen = Seen.of(@looked_at)
    await Server.cab.check_in(seen, typed.minutes_ago, not typed.is_undelivered) catch e {
      if e.code == "changed_elsewhere" { @must_look_again = true }
      fail e
    }
  }

  <div class="stack">
    <button class="primary large" on.click={@is_checking_in = true}>
      <Icon name={icons.truck}/>"I'm leaving {@place}"
    </button>
    if mine.run.check_ins == 0 {
      <DepotHoldupForm run={mine.run} now={now}/>
    } else {
      <RoadHoldupField run={mine.run}/>
    }
  </div>
  if @is_checking_in {
    <CheckInDialog
      run={mine.run}
      place={@place}
      on.send={await check_in(value)}
      on.close={@is_checking_in = false}
    />
  }
}

const usual_holdups: List<Int> = [
  5, 10, 15, 20, 25, 30, 40, 50, 60, 75, 90, 120, 180, 240, 300, 360, 420, 480, 540, 600, 660, 720,
]

// This has a button, since the same number of minutes can be a new report.
view DepotHoldupForm(run: RunView, now: Time) {
  live planned = run.planned_departure
  live ready = run.turnaround?.ready else @planned
  live counted_from: (Text, Text) = if now.minute >= max(@planned.minute, @ready.minute) {
    ("from now", "when you report them")
  } else if @ready.minute > @planned.minute {
    ("after {@ready.clock}", "when the truck is ready")
  } else {
    ("after {@planned.clock}", "your planned departure")
  }

  <form
    on.submit={
      await Server.cab.report_holdup(run.id, run.check_ins, form)
      form.reset()
    }
  >
    <p role="status"><strong>"Expected out at {run.departs.clock}"</strong></p>
    <label>
      "Held up at the depot?"
      <select name="minutes" required>
        <option value="">"Choose how long"</option>
        for choice in usual_holdups {
          <option value="{choice}">"{minutes_text(choice)} {@counted_from.0}"</option>
        }
      </select>
    </label>
    <small class="muted">
      "The minutes count from {@counted_from.1}."
      if has_standing_report(run.holdup) { " A new report replaces your last." }
    </small>
    <div class="row">
      <button>"Report the hold-up"</button>
      if has_standing_report(run.holdup) {
        <button type="button" on.click={await Server.cab.report_holdup(run.id, run.check_ins, 0)}>
          "Clear it"
        </button>
      }
    </div>
  </form>
}

view RoadHoldupField(run: RunView) {
  live minutes_lost = run.holdup
  live minutes: Int = Server.cab.report_holdup.pending_for(run.id)?.minutes else @minutes_lost

  // The server accepts any number of minutes, and not just these.
  live choices = if @minutes_lost == 0 or usual_holdups.has(@minutes_lost) {
    copy usual_holdups
  } else {
    (usual_holdups + [@minutes_lost]).sorted()
  }

  <label>
    "Held up on the road?"
    <select value={@minutes} on.change={Server.cab.report_holdup(run.id, run.check_ins, value)}>
      <option value="0">"No"</option>
      for choice in @choices {
        <option value="{choice}">"By {minutes_text(choice)}"</option>
      }
    </select>
  </label>
}

data CheckInFields { minutes_ago: MinutesAgo, is_undelivered: Bool = false }

view CheckInDialog(run: RunView, place: Str, on.send: CheckInFields, on.close) {
  <Dialog aria-label="Leaving {place}" on.close={on.close()}>
    <form on.submit={await on.send(form)}>
      <h2>"Leaving {place}"</h2>
      <p class="next">{next_stop_text(run)}</p>
      if run.stops.get(run.check_ins) is some(next) {
        <p class="next-hours">"{next.name} is open {next.hours.text()}."</p>
      }
      <label>
        "When did you leave?"
        <select name="minutes_ago" value="0">
          <option value="0">"Just now"</option>
          for choice in [5, 10, 15, 20, 30, 45, 60, 90, 120, 180, 240] {
            <option value="{choice}">"{minutes_text(choice)} ago"</option>
          }
        </select>
      </label>
      if run.check_ins > 0 {
        <label><input type="checkbox" name="is_undelivered"/>"I couldn't deliver here"</label>
      }
      <small class="muted">"A check-in can't be undone."</small>
      <FormButtons submit="Check in" on.cancel={on.close()}/>
    </form>
  </Dialog>
}

fn next_stop_text(run: RunView) -> Text {
  next = run.stops.get(run.check_ins) else return "This is your last stop."
  var text: Text = "Next is {next.name}, {minutes_text(next.driving)} away."
  if next.reply is :offered(_, _) {
    text += " {wording.reply_text(next)}, and your check-in makes that final."
  }

  text
}
