// The page's name, its clock, and the buttons that move time.
import icons { Icon }
import widgets/dialog
import ../city/day
import ../console { Speed }
import ./guide { Guide }

pub view TopBar() {
  <header class="top-bar">
    <div class="title">
      <span class="logo"><Icon name={icons.battery_charging}/></span>
      <hgroup>
        <h1>"Swap Console"</h1><p>"Scooter battery cabinets in a simulated Hangzhou"</p>
      </hgroup>
    </div>
    <CityClock/>
    <Transport/>
  </header>
}

view CityClock() {
  live now = console.planned.now
  live air = console.planned.weather.air(@now) / 1000

  <div class="clock">
    <strong class="time">{day.clock_text(@now)}</strong>
    <span class="conditions">"Day {day.day_number(@now)} · {@air} °C"</span>
    <span class="rush" class.on={day.is_rush(@now)}>{rush_text(@now)}</span>
  </div>
}

fn rush_text(now: day.Minute) -> Text {
  if day.is_rush(now) { return "Evening rush" }
  minutes = (day.rush_starts - now).floor_mod(day.minutes_a_day)
  if minutes < 100 { "Rush in {minutes} min" } else { "Rush in {(minutes + 30) / 60} h" }
}

fn ask_to_start_over() {
  detail = "The city goes back to 16:30 on day 1, with no cuts, bookings or recalls."
  if await dialog.confirm("Start the evening again?", detail: detail, accept: "Start again") {
    console.start_over()
  }
}

view Transport() {
  var shows_guide = false

  <div class="transport">
    <button class="primary play" on.click={console.toggle_playing()}>
      if console.is_playing {
        <Icon name={icons.pause}/>"Pause"
      } else {
        <Icon name={icons.play}/>"Play"
      }
    </button>
    <div class="segmented" role="group" aria-label="Speed">
      for speed in Speed.all {
        <button
          aria-pressed={console.speed == speed}
          data-tip="{speed.minutes_a_second.with_noun("minute", "minutes")} a second"
          on.click={console.set_speed(speed)}
        >
          "{speed.minutes_a_second}×"
        </button>
      }
    </div>
    <button class="ghost" on.click={console.advance(1)}>"+1 min"</button>
    <button class="ghost" on.click={console.advance(60)}>"+1 hour"</button>
    <button
      class="ghost icon"
      aria-label="Start over"
      data-tip="Start over"
      on.click={await ask_to_start_over()}
    >
      <Icon name={icons.rotate_ccw}/>
    </button>
    <button on.click={@shows_guide = true}>"How it works"</button>
    if @shows_guide { <Guide on.close={@shows_guide = false}/> }
  </div>
}
