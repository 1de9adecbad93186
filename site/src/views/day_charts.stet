// Two charts of the day so far, which share a time axis.
import widgets/list_keys
import ../city/day
import ../city/sites { Site }
import ../city/tally { Hour, Tally, minutes_a_sample }
import ../console
import ../rules/custody { cabinet_count, slots_a_cabinet }
import ./live_tip { LiveTip }

// Both plots are this size, so a unit across is five minutes.
const width = 288.0
const height = 96.0
const frame = "-26 -6 324 120"
const slot_count = cabinet_count * slots_a_cabinet

fn x_at(minute: Int) -> F64 { F64(minute) * width / F64(day.minutes_a_day) }

fn packs_y(packs: F64) -> F64 { height - packs * height / F64(slot_count) }

pub view DayCharts() {
  <section class="panel charts" aria-label="Today">
    <ReadyChart/>
    <RidersChart/>
  </section>
}

view ReadyChart() {
  <figure>
    <h3>"Packs ready"</h3>
    <svg viewBox={frame} role="img" aria-label="Packs ready through the day">
      <TimeAxis/>
      for packs in 0..=slot_count by 32 { <Rule y={packs_y(F64(packs))} label={packs}/> }
      <polygon class="usual" points={usual_demand()}/>
      <polyline class="ordinary-line" points={ready_line(console.ordinary.today)}/>
      <polyline class="planned-line" points={ready_line(console.planned.today)}/>
    </svg>
    <ul class="legend">
      <li><i class="swatch planned-key"></i>"Planner"</li>
      <li><i class="swatch ordinary-key"></i>"Without it"</li>
      <li><i class="swatch usual-key"></i>"Usual need an hour"</li>
    </ul>
  </figure>
}

fn ready_line(today: Tally) -> Text {
  points = List.filled_by(
    today.ready.size,
    i => "{x_at(i * minutes_a_sample)},{packs_y(F64(today.ready[i]))}",
  )
  points.join(" ")
}

fn usual_demand() -> Text {
  var points = "0,{height}"
  for hour in 0..=24 {
    packs = Site.all.sum(site => site.usual_demand(hour * 60, 1))
    points.add(" {x_at(hour * 60)},{packs_y(packs).to_fixed(1)}")
  }

  "{points} {width},{height}"
}

// Riders who were served go up from a line, and those who were turned away go down from it.
view RidersChart() {
  live hours = console.planned.today.hours
  live ordinary_hours = console.ordinary.today.hours
  live most_served = axis_end(@hours.map(hour => hour.served), 60)
  live most_away = axis_end((@hours + @ordinary_hours).map(hour => hour.turned_away), 40)
  live scale = height / F64(@most_served + @most_away)
  live zero = F64(@most_served) * @scale

  // The tip is about the hour that the pointer or the arrow keys chose, or else the present one.
  var chosen: Size? = none
  live pointed = @chosen else day.hour_of(console.planned.now)
  live tip = summary(@pointed, @hours[@pointed], @ordinary_hours[@pointed])

  <figure>
    <h3>"Riders each hour"</h3>
    <LiveTip text={@tip}>
      <svg
        viewBox={frame}
        role="slider"
        tabindex="0"
        aria-label="Riders served and turned away in each hour"
        aria-valuemin="0"
        aria-valuemax="23"
        aria-valuenow={@pointed}
        aria-valuetext={@tip}
        on.keydown={
          move = list_keys.move_for(event.key, :row) else return
          event.prevent_default()
          @chosen = list_keys.item_after(move, @pointed, @hours.size, :stop, _ => true)
        }
        on.pointerleave={@chosen = none}
        on.blur={@chosen = none}
      >
        <TimeAxis/>
        <Rule y={0.0} label={@most_served}/>
        <Rule y={@zero} label={0}/>
        <Rule y={height} label={@most_away}/>
        for hour, counts in @hours key hour {
          <g
            class="hour"
            transform="translate({x_at(hour * 60)} {@zero})"
            class.pointed={hour == @pointed}
            on.pointerenter={@chosen = hour}
          >
            <rect class="column" y={-@zero} width={x_at(60)} height={height}/>
            <rect
              class="served"
              x="1.5"
              width="9"
              y={F64(-counts.served) * @scale}
              height={F64(counts.served) * @scale}
            />
            <rect class="away" x="1.5" width="4.5" height={F64(counts.turned_away) * @scale}/>
            <rect
              class="ordinary-away"
              x="6.5"
              width="4"
              height={F64(@ordinary_hours[hour].turned_away) * @scale}
            />
          </g>
        }
      </svg>
    </LiveTip>
    <ul class="legend">
      <li><i class="swatch planned-key"></i>"Served"</li>
      <li><i class="swatch away-key"></i>"Turned away"</li>
      <li><i class="swatch ordinary-key"></i>"Without the planner"</li>
    </ul>
  </figure>
}

fn axis_end(counts: [Size], at_least: Int) -> Int {
  max((counts.max() else 0).round_up(20), at_least)
}

fn summary(hour: Size, planned: Hour, ordinary: Hour) -> Text {
  "{day.clock_text(hour * 60)}: {planned.served} served, and {planned.turned_away} turned away"
    + " ({ordinary.turned_away} without the planner)"
}

view TimeAxis() {
  live now = x_at(console.planned.now % day.minutes_a_day)

  <rect
    class="rush-hours"
    x={x_at(day.rush_starts)}
    width={x_at(day.rush_ends - day.rush_starts)}
    height={height}
  />
  <text class="rush-name" x={x_at((day.rush_starts + day.rush_ends) / 2)} y="-1">"rush"</text>
  for hour in 0..24 by 6 {
    <text x={x_at(hour * 60)} y={height + 13.0}>{day.clock_text(hour * 60)}</text>
  }
  <line class="now" x1={@now} x2={@now} y2={height}/>
}

view Rule(y: F64, label: Int) {
  <line class="rule" x2={width} y1={y} y2={y}/>
  <text class="tick" x="-5" y={y + 3.0}>"{label}"</text>
}
