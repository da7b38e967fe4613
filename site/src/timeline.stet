// A run drawn against the clock. Each stop has a row, with the truck in front of the dock's hours.
import widgets/tooltips
import ../../src/board { RunDetail }
import ../../src/run_view { StopView, Time }
import ./wording

// The minutes at the two ends of the chart.
data Scale { first: Int, last: Int }

fn Scale.percent(self, minute: Int) -> F64 {
  F64(minute.clamp(@first, @last) - @first) * 100.0 / F64(@last - @first)
}

pub view Timeline(detail: RunDetail) {
  live marks = detail.hour_marks
  live scale = Scale { first: @marks[0].minute, last: @marks[@marks.size - 1].minute }
  live stops = detail.run.stops

  <div class="timeline" role="img" aria-label="The times in the table below, as a chart">
    <div class="axis">
      for mark in @marks key mark.minute {
        <span class="mark" style.left="{@scale.percent(mark.minute)}%">
          <span>{mark.clock}</span>
        </span>
      }
      if @scale.first <= detail.now.minute <= @scale.last {
        <span class="now" style.left="{@scale.percent(detail.now.minute)}%">
          <span>"Now {detail.now.clock}"</span>
        </span>
      }
    </div>
    for i, stop in @stops {
      sets_out = if i == 0 { detail.run.departs } else { @stops[i - 1].leaves }
      <StopRow stop={stop} sets_out={sets_out} scale={@scale}/>
    }
  </div>
  <Legend/>
  <tooltips.Tooltips/>
}

table Part  | label: Str {
  open      | "Dock open"
  offered   | "Offered"
  driving   | "Driving"
  waiting   | "Waiting"
  unloading | "Unloading"
  missed    | "Missed"
}

view StopRow(stop: StopView, sets_out: Time, scale: Scale) {
  live closes = wording.offered_until(stop) else stop.closes
  live starts = if stop.wait == 0 {
    stop.arrives
  } else if stop.opens.minute < stop.leaves.minute {
    stop.opens
  } else {
    stop.leaves
  }

  <div class="stop" class.behind={not wording.is_ahead(stop)}>
    <div class="name">
      <strong>{stop.name}</strong>
      <small class={wording.stop_tone(stop)}>{wording.status_text(stop)}</small>
    </div>
    <div class="track">
      <Bar part={:open} from={stop.opens} to={stop.closes} scale={scale}/>
      <Bar part={:offered} from={stop.closes} to={@closes} scale={scale}/>
      if stop.status is :will_miss {
        <Bar part={:missed} from={@closes} to={stop.arrives} scale={scale}/>
      }
      if stop.status is not :called_off {
        <Bar part={:driving} from={sets_out} to={stop.arrives} scale={scale}/>
        <Bar part={:waiting} from={stop.arrives} to={@starts} scale={scale}/>
        <Bar part={:unloading} from={@starts} to={stop.leaves} scale={scale}/>
      }
      <span
        class="planned"
        style.left="{scale.percent(stop.planned.minute)}%"
        data-tip="Planned for {stop.planned.clock}"
      ></span>
    </div>
  </div>
}

view Bar(part: Part, from: Time, to: Time, scale: Scale) {
  (left, right) = (scale.percent(from.minute), scale.percent(to.minute))

  if left < right {
    <span
      class="bar-{part.name}"
      style.left="{left}%"
      style.width="{right - left}%"
      data-tip="{part.label} {from.clock}–{to.clock}"
    ></span>
  }
}

view Legend() {
  <ul class="legend" aria-hidden="true">
    for part in Part.all {
      <li><span class="swatch bar-{part.name}"></span>{part.label}</li>
    }
    <li><span class="planned"></span>"Planned arrival"</li>
  </ul>
}
