// The form that books a power cut, and a row for each booking.
import ../city/day
import ../city/schedule {
  Booking, Counts, Cut, CutRequest, Length, Scope, StartTime, half_hour, longest_cut,
}
import ../city/sites { Site }
import ../console

pub view Bookings() {
  // The panel takes the focus when a row is removed.
  <section class="panel bookings" aria-label="Booked cuts" tabindex="-1">
    <h3>"Book a power cut"</h3>
    <BookingForm/>
    if console.planned.schedule.bookings.is_empty() {
      <p class="hint">
        "None is booked. Given notice, the planner gets every pack ready that it can."
      </p>
    } else {
      <ol>
        for booking in console.planned.schedule.bookings { <BookingRow booking={booking}/> }
      </ol>
    }
  </section>
}

view BookingForm() {
  // None stands for all the cabinets.
  var site: Site? = :hubin
  var time: StartTime = 18 * 60
  var length: Length = 3 * 60
  var was_refused = false

  live scope: Scope = if @site is some(chosen) { :only(chosen) } else { :everywhere }
  live request = CutRequest { scope: @scope, time: @time, length: @length }
  live clash = console.planned.schedule.clash(@request.cut(console.planned.now))

  fn book() {
    @was_refused = @clash is not none
    console.give(:book(@request))
  }

  <form on.submit={book()} on.input={@was_refused = false}>
    <label class="where">
      "Cabinet"
      <select value={edit @site}>
        <option value="">{scope_text(:everywhere)}</option>
        for choice in Site.all { <option value={choice.name}>{choice.title}</option> }
      </select>
    </label>
    <label>
      "Starts at"
      <select value={edit @time}>
        for minute in 0..day.minutes_a_day by half_hour {
          <option value={minute}>{day.clock_text(minute)}</option>
        }
      </select>
    </label>
    <label>
      "Lasts"
      <select value={edit @length}>
        for minutes in half_hour..=longest_cut by half_hour {
          <option value={minutes}>{length_text(minutes)}</option>
        }
      </select>
    </label>
    <button>"Book cut"</button>
  </form>
  if @was_refused and @clash is some(busy) {
    <p class="refusal" role="alert">"{busy.title} already has a cut booked then."</p>
  }
}

view BookingRow(booking: Booking) {
  live phase = booking.cut.phase(console.planned.now)
  live verb = if @phase == :over { "Dismiss" } else { "Cancel" }

  <li class="booking phase-{@phase.name}">
    <div>
      <strong>{cut_text(booking.cut)}</strong>
      <span class="phase"><i class="swatch round"></i>{@phase.label}</span>
      if @phase is :under_way | :over { <span class="counts">{counts_text(booking.counts)}</span> }
    </div>
    <button
      class="small"
      aria-label="{@verb} {cut_text(booking.cut)}"
      on.click={console.give(:remove_booking(booking.id))}
    >
      {@verb}
    </button>
  </li>
}

fn scope_text(scope: Scope) -> Text {
  if scope is :only(site) { site.title } else { "All cabinets" }
}

fn length_text(minutes: Int) -> Text {
  if minutes < 60 { return "{minutes} minutes" }
  if minutes % 60 == 0 { (minutes / 60).with_noun("hour") } else { "{minutes / 60}.5 hours" }
}

fn cut_text(cut: Cut) -> Text {
  times = "{day.clock_text(cut.start)} to {day.clock_text(cut.end)}"
  "{scope_text(cut.scope)}, day {day.day_number(cut.start)}, {times}"
}

fn counts_text(counts: Counts) -> Text {
  swaps = counts.swaps.with_noun("swap")
  "{swaps}, {counts.turned_away} turned away, {counts.sent_elsewhere} sent elsewhere"
}
