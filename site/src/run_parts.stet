// The pieces of a run that several screens draw.
import icons { Icon }
import locale
import ../../src/run_view { NamedRun, RunView, StopView, Time, Turnaround }
import ./wording { minutes_text }

// The top of the card for a run or a delivery.
pub view CardHead(title: view(), progress: view(), badges: view()) {
  <div class="row">
    <div class="titled">
      <h2>title()</h2>
      <small class="progress">progress()</small>
    </div>
    <div class="row end">badges()</div>
  </div>
}

pub view OverdueBadge(minutes: Int) {
  if minutes > 0 {
    <span class="badge">"Check-in {minutes_text(minutes)} overdue"</span>
  }
}

pub view RunBadges(run: RunView) {
  if run.driver is none { <span class="badge danger">"Needs a driver"</span> }
  if run.has_later_trip_at_risk { <span class="badge danger">"A later trip is at risk"</span> }
  <OverdueBadge minutes={run.overdue}/>
  <span class="badge verdict {wording.verdict_tone(run.verdict)}">
    {wording.verdict_label(run.verdict)}
  </span>
}

pub view LinkedRun(label: Str, run: NamedRun?) {
  if run is some(linked) {
    <p class="trip">
      <Icon name={icons.link}/>
      <span>"{label} " <a href="/runs/{linked.id}">{linked.name}</a></span>
    </p>
  }
}

// When a follower's truck will be free, until it has left.
pub view TurnaroundTimes(turnaround: Turnaround?, departs: Time) {
  if turnaround is some(times) {
    <p class="trip">
      <Icon name={icons.undo_2}/>
      <span>
        "Truck due back at {times.due_back.clock} and ready at {times.ready.clock}. "
        <strong>"Expected out at {departs.clock}."</strong>
      </span>
    </p>
  }
}

// The stops as stations on a line.
pub view Route(run: RunView) {
  <ol class="route">
    <li class="muted" class.passed={run.check_ins > 0}>
      <span class="station"><Icon name={icons.warehouse}/></span>
      <strong>"Depot"</strong>
      <span class="when">
        if run.check_ins > 0 {
          "Left {run.departs.clock}"
        } else if run.verdict is :called_off {
          "–"
        } else {
          "{run.departs.clock}"
        }
      </span>
    </li>
    for stop in run.stops { <Station stop={stop}/> }
  </ol>
}

view Station(stop: StopView) {
  <li class={wording.stop_tone(stop)} class.passed={stop.status is :delivered | :not_delivered}>
    <span class="station" class.current={stop.has_driver_left and wording.is_ahead(stop)}>
      match stop.status {
        :delivered => <Icon name={icons.check}/>
        :not_delivered | :called_off => <Icon name={icons.x}/>
        _ if stop.has_driver_left => <Icon name={icons.truck}/>
        :will_miss => <Icon name={icons.door_closed}/>
        :kept_open => <Icon name={icons.door_open}/>
        :in_time => <Icon name={icons.store}/>
      }
    </span>
    <strong>{stop.name}</strong>
    <span class="when">{wording.time_text(stop)}</span>
    <span class="outcome">{wording.status_text(stop)}</span>
    <UnconfirmedOffer stop={stop}/>
  </li>
}

pub view UnconfirmedOffer(stop: StopView) {
  if wording.unconfirmed_offer_text(stop) is some(offer) {
    <small class="offer warning">{offer}</small>
  }
}

// Says which stores could save a run by staying open, or which have.
pub view Rescue(run: RunView) {
  live missed = run.stops.filter(it => it.status is :will_miss)
  live kept_open = run.stops.filter(it => it.status is :kept_open)

  if run.verdict is :at_risk {
    <div class="rescue needed">
      <Icon name={icons.life_buoy}/>
      <div>
        <p class="headline">{rescue_headline(@missed)}</p>
        <ul>
          for stop in @missed { <Request stop={stop}/> }
        </ul>
      </div>
    </div>
  } else if not @kept_open.is_empty() {
    <div class="rescue">
      <Icon name={icons.door_open}/>
      <div>
        <p class="headline">
          if run.verdict is :saved {
            "Saved by {names(@kept_open)} staying open"
          } else {
            "{wording.quiet_rescue_text(names(@kept_open))}"
          }
        </p>
        <ul>
          for stop in @kept_open {
            <li>
              "{stop.name}: {wording.reply_text(stop)}, "
              if stop.has_driver_left { "and that's now final." } else { "and can still withdraw." }
            </li>
          }
        </ul>
      </div>
    </div>
  }
}

fn names(stops: [StopView]) -> Text { locale.list(stops.map(it => copy it.name)) }

fn rescue_headline(missed: [StopView]) -> Text {
  past_saving = missed.filter(it => it.is_past_saving)
  if not past_saving.is_empty() { return "It's too late for {names(past_saving)} to stay open" }
  declined = missed.filter(it => it.reply is :declined(_))
  if not declined.is_empty() { return "{names(declined)} can't stay open" }
  "{names(missed)} could save this run{if missed.size > 1 { " together" } else { "" }}"
}

view Request(stop: StopView) {
  <li>
    if stop.is_past_saving {
      "{stop.name} closes at {stop.closes.clock}, and can't offer more than twelve hours after that. "
    } else {
      "{stop.name} would need to stay open {minutes_text(stop.missed_by)} longer, until {stop.arrives.clock}. {wording.reply_text(stop)}. "
    }
    <PhoneLink phone={stop.phone}/>
  </li>
}

pub view PhoneLink(phone: Str) {
  if not phone.is_blank() {
    <a class="phone" href="tel:{phone.replace(" ", "")}">"Call {phone}"</a>
  }
}
