// Where a receiver offers to stay open for a truck, takes that back, or says that they can't.
import calls
import icons { Icon }
import time { TimeOfDay }
import widgets/dialog { Dialog }
import ../../share/hours { clock_text }
import ../../src/dock { Delivery }
import ../../src/offers
import ./layout { Field, FormButtons }
import ./wording { minutes_text }

pub view AnswerPanel(delivery: Delivery) {
  live stop = delivery.stop
  live is_needed = @stop.status is :will_miss and not @stop.is_past_saving
  live has_offered = delivery.terms.offered_until is not none
  live decision = calls.deciding_on(delivery.terms)
  var is_offering = false

  <div class="stack">
    <div class="titled answer" role="status">
      <p><strong>{run_outlook(delivery)}</strong></p>
      if @stop.reply is :offered(_, _) | :declined(_) {
        <p>
          "{wording.reply_text(@stop)}." if @has_offered { " {binding_text(delivery)}" }
        </p>
      }
    </div>
    <div class="row">
      <button class.primary={@is_needed} on.click={@is_offering = true}>
        <Icon name={icons.door_open}/>
        if not @has_offered {
          "Offer to stay open"
        } else if delivery.terms.is_binding {
          "Stay even longer"
        } else {
          "Change the offer"
        }
      </button>
      if @has_offered and not delivery.terms.is_binding {
        <button on.click={await Server.offers.withdraw(@decision.seen)}>
          "Withdraw the offer"
        </button>
      }
      if @is_needed and @stop.reply is :unanswered {
        <button on.click={await Server.offers.decline(@decision.seen)}>"We can't stay"</button>
      }
    </div>
  </div>
  if @is_offering {
    <OfferDialog
      delivery={delivery}
      on.send={
        await Server.offers.stay_open(@decision.seen, value.until)
        @is_offering = false
      }
      on.close={@is_offering = false}
    />
  }
}

// What this store's answer means for the whole run.
fn run_outlook(delivery: Delivery) -> Text {
  if delivery.stop.is_past_saving {
    return "It's too late to save this delivery, since an offer can't be for over twelve hours."
  }

  others = wording.other_stores_text(delivery.other_misses)
  longer = minutes_text(delivery.stop.missed_by)
  match (delivery.stop.status, delivery.other_misses) {
    (:will_miss, 0) => "You could save this run by staying open {longer} longer."
    (:will_miss, _) => "This run needs {longer} more from you, and more time from {others}."
    _ if delivery.stop.is_run_quiet => wording.quiet_outlook_text(delivery.other_misses)
    (:kept_open, 0) => "Your offer saves this run."
    (:kept_open, _) => "Your offer saves your delivery. The run still needs {others}."
    (_, 0) => "Every stop that's left on this run is in time."
    (_, _) => "Your delivery is in time, but the run needs more time from {others}."
  }
}

fn binding_text(delivery: Delivery) -> Text {
  if delivery.terms.is_binding {
    "The driver has left for your store, so an offer can't be withdrawn."
  } else {
    "You can withdraw an offer until the driver leaves for your store."
  }
}

data Offer { until: TimeOfDay }

view OfferDialog(delivery: Delivery, on.send: Offer, on.close) {
  var until: TimeOfDay? = delivery.suggestions.first()

  <Dialog aria-label="Stay open for {delivery.truck}" on.close={on.close()}>
    <form on.submit={await on.send(form)}>
      <h2>"Stay open for {delivery.truck}"</h2>
      <p>
        "It's expected at {delivery.stop.arrives.clock}. If it arrives by the time that you offer, you agree to unload it."
      </p>
      <Field label="Stay open until" name="until" type="time" value={edit @until} required/>
      <div class="segmented" role="group" aria-label="Suggested times">
        for clock in delivery.suggestions key clock_text(clock) {
          <button type="button" aria-pressed={@until == clock} on.click={@until = clock}>
            {clock_text(clock)}
          </button>
        }
      </div>
      <p class="alert" class.warning={delivery.terms.is_binding}>{binding_text(delivery)}</p>
      <FormButtons submit="Make the offer" on.cancel={on.close()}/>
    </form>
  </Dialog>
}
