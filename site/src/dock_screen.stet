// A receiver's screen, with the trucks that are coming to their store.
import icons { Icon }
import locale
import ../../src/dock { Delivery }
import ./dock_answers { AnswerPanel }
import ./layout { Shell }
import ./run_parts { CardHead, OverdueBadge }
import ./store_forms { UsualHoursDialog }
import ./wording

view DockScreen() at "/dock" in Shell {
  live shown = await Server.dock.my_store()
  live coming = @shown.deliveries.filter(it => wording.is_ahead(it.stop))
  live over = @shown.deliveries.filter(it => not wording.is_ahead(it.stop))
  var is_editing_hours = false

  <title>{@shown.name}</title>
  <header>
    <hgroup>
      <h1>{@shown.name}</h1>
      <p>"Usually receives {@shown.hours.text()} · It's {@shown.now.clock}"</p>
    </hgroup>
    <button on.click={@is_editing_hours = true}>
      <Icon name={icons.clock}/>"Change usual hours"
    </button>
  </header>
  if @coming.is_empty() {
    <div class="empty">
      <Icon name={icons.package_open}/>
      <h2>"No trucks are due"</h2>
      <p>"Deliveries for the coming week appear here as they're planned."</p>
    </div>
  }
  for delivery in @coming { <DeliveryCard delivery={delivery}/> }
  if not @over.is_empty() {
    <h2>"Finished or called off"</h2>
    <ul class="list">
      for delivery in @over { <PastDelivery delivery={delivery}/> }
    </ul>
  }
  if @is_editing_hours {
    <UsualHoursDialog
      store_id={@shown.store_id}
      hours={@shown.hours}
      on.close={@is_editing_hours = false}
    />
  }
}

view DeliveryCard(delivery: Delivery) {
  live stop = delivery.stop

  <article class="card stack" aria-label={delivery.truck}>
    <CardHead>
      view title() { "{delivery.truck}" }
      view progress() {
        "{locale.date(delivery.day, :month_and_day)} · {delivery.driver} · {whereabouts(delivery)}"
      }
      view badges() {
        <OverdueBadge minutes={delivery.overdue}/>
        (label, tone) = wording.receivers_badge(@stop)
        <span class="badge {tone}">{label}</span>
      }
    </CardHead>
    if @stop.is_run_quiet {
      <p class="quiet" role="status"><strong>{wording.quiet_notice}</strong></p>
    }
    <div class="spotlight" class.urgent={@stop.status is :will_miss}>
      <div class="titled expected">
        <small>"Expected at"</small>
        <p class="figure">{@stop.arrives.clock}</p>
        <p>
          "Planned for {@stop.planned.clock}"
          if wording.delay_text(@stop, :receivers_card) is some(delay) { ", and {delay}" }
          "."
        </p>
        <p>"You're open {@stop.hours.text()}. Unloading should end at {@stop.leaves.clock}."</p>
      </div>
      if not @stop.hours.is_all_day() { <AnswerPanel delivery={delivery}/> }
    </div>
  </article>
}

fn whereabouts(delivery: Delivery) -> Text {
  match delivery.whereabouts {
    :earlier_trip => "The truck is on an earlier trip"
    :driving_back => "On its way back to the depot"
    :depot => "Still at the depot"
    :set_out if delivery.stop.has_driver_left => "Has left for your store"
    :set_out => "{delivery.stops_before.with_noun("stop", "stops")} before yours"
  }
}

view PastDelivery(delivery: Delivery) {
  <li>
    <div>
      {delivery.truck}
      <small>
        {locale.date(delivery.day, :month_and_day)}
        if delivery.stop.status is not :called_off { " · {wording.time_text(delivery.stop)}" }
      </small>
    </div>
    <span class="badge {wording.stop_tone(delivery.stop)}">
      {wording.status_text(delivery.stop)}
    </span>
  </li>
}
