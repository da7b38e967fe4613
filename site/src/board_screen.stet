// The dispatchers' board, with every run of one day.
import icons { Icon }
import locale
import time { Date }
import ../../src/board { Board }
import ../../src/run_view { RunView }
import ./layout { Shell }
import ./run_parts { CardHead, LinkedRun, Rescue, Route, RunBadges, TurnaroundTimes }
import ./wording

view BoardScreen(day: Date? = none) at "/board" in Shell {
  live shown = await Server.board.of_day(day)

  <title>"Board"</title>
  <header>
    <hgroup>
      <h1>
        if @shown.day == @shown.today {
          "Today's runs"
        } else {
          "{locale.date(@shown.day, :weekday)}'s runs"
        }
      </h1>
      <p>"{locale.date(@shown.day, :full)} · It's {@shown.now.clock} at the depot"</p>
    </hgroup>
    <DayLinks shown={@shown}/>
    <a class="button primary" href="/plan?day={@shown.day}">
      <Icon name={icons.plus}/>"Plan a run"
    </a>
  </header>
  if @shown.runs.is_empty() {
    <div class="empty">
      <Icon name={icons.truck}/>
      <h2>"No runs on this day"</h2>
      <p>
        "A run needs some "
        <a href="/stores">"stores"</a>
        " to go to, and a "
        <a href="/people">"driver"</a> "."
      </p>
    </div>
  } else {
    <Totals runs={@shown.runs}/>
    for run in @shown.runs { <RunCard run={run} day={@shown.day}/> }
  }
}

view DayLinks(shown: Board) {
  <div class="row">
    if shown.day.plus_days(-1) is some(before) {
      <a class="button ghost icon" href="/board?day={before}" aria-label="The day before">
        <Icon name={icons.chevron_left}/>
      </a>
    }
    <a class="button ghost" href="/board">"Today"</a>
    if shown.day.plus_days(1) is some(after) {
      <a class="button ghost icon" href="/board?day={after}" aria-label="The day after">
        <Icon name={icons.chevron_right}/>
      </a>
    }
  </div>
}

view Totals(runs: List<RunView>) {
  live stops = runs.flat_map(run => run.stops.filter(it => it.status is not :called_off))
  live on_the_road =
    runs.count(run => run.check_ins > 0 and run.stops.any(it => wording.is_ahead(it)))
  live missed = @stops.count(it => it.status is :will_miss)

  <dl class="stats">
    <div><dt>"Trucks on the road"</dt><dd>"{@on_the_road}"</dd></div>
    <div>
      <dt>"Stops that will miss"</dt><dd><span class.danger={@missed > 0}>"{@missed}"</span></dd>
    </div>
    <div><dt>"Docks kept open"</dt><dd>"{@stops.count(it => it.status is :kept_open)}"</dd></div>
    <div>
      <dt>"Delivered"</dt><dd>"{@stops.count(it => it.status is :delivered)} of {@stops.size}"</dd>
    </div>
  </dl>
}

view RunCard(run: RunView, day: Date) {
  <article class="card stack" aria-label={run.truck}>
    <CardHead>
      view title() { <a href="/runs/{run.id}">{run.truck}</a> }
      view progress() {
        if run.day != day {
          "{if run.day < day { "From" } else { "For" }} {locale.date(run.day, :month_and_day)} · "
        }
        if run.driver is some(driver) { "{driver} · " }
        {wording.progress_text(run)}
      }
      view badges() { <RunBadges run={run}/> }
    </CardHead>
    if run.follows is not none {
      <div>
        <LinkedRun label="Follows" run={run.follows}/>
        <TurnaroundTimes turnaround={run.turnaround} departs={run.departs}/>
      </div>
    }
    <Route run={run}/>
    <Rescue run={run}/>
  </article>
}
