// The operator's settings for the whole city.
import icons { Icon }
import ../city/day { Weather }
import ../city/sites { Site }
import ../console
import ../rules/pack { Percent }
import ../rules/terms { Terms }

pub view Controls() {
  <section class="panel" aria-label="City settings">
    <p class="prompt">
      "You’re the operator. Cut the power, recall a batch or call a heatwave, and watch the planner cope."
    </p>
    <Grid/>
    <Handout/>
    <h3>"Weather"</h3>
    <div class="segmented" role="group" aria-label="Weather">
      for weather in Weather.all {
        <button
          aria-pressed={console.planned.weather == weather}
          on.click={console.give(:set_weather(weather))}
        >
          {weather.label}
        </button>
      }
    </div>
  </section>
}

view Grid() {
  live cut = Site.all.count(site => console.planned.is_cut(site))
  live cut_by_hand = console.planned.cabinets.count(cabinet => cabinet.is_cut_by_hand)

  fn cut_all(is_cut: Bool) {
    for site in Site.all { console.give(:set_cut(site, is_cut)) }
  }

  <div class="heading">
    <h3>"Grid"</h3>
    <span class="grid-state" class.cut={@cut > 0}>
      if @cut == 0 { "All {Site.all.size} connected" } else { "{@cut} of {Site.all.size} cut off" }
    </span>
  </div>
  <div class="pair">
    <button class="small" disabled={@cut_by_hand == Site.all.size} on.click={cut_all(true)}>
      <Icon name={icons.zap_off}/>"Cut all"
    </button>
    <button class="small" disabled={@cut_by_hand == 0} on.click={cut_all(false)}>
      <Icon name={icons.zap}/>"Restore all"
    </button>
  </div>
}

view Handout() {
  live terms = console.planned.terms

  <h3>"What riders get"</h3>
  <PercentSlider
    label="Minimum charge"
    hint="Lower it, and packs are ready sooner but come back sooner."
    percent={@terms.minimum}
    least={50}
    most={100}
    step={5}
    on.slide={console.give(:set_terms(Terms { ..@terms, minimum: value }))}
  />
  <PercentSlider
    label="Gap within a pair"
    hint="One scooter in four takes two packs, which have to match."
    percent={@terms.pair_gap}
    least={1}
    most={15}
    step={1}
    on.slide={console.give(:set_terms(Terms { ..@terms, pair_gap: value }))}
  />
  <div class="setting">
    <label>
      <input
        type="checkbox"
        aria-describedby="last-resort-hint"
        checked={@terms.has_last_resort}
        on.change={console.give(:set_terms(Terms { ..@terms, has_last_resort: checked }))}
      />
      "Last resort"
    </label>
    <small id="last-resort-hint">
      "A rider who's about to give up takes the fullest there is, from 50%."
    </small>
  </div>
}

view PercentSlider(
  label: Str,
  hint: Str,
  percent: Int,
  least: Int,
  most: Int,
  step: Int,
  on.slide: Percent,
) {
  <div class="setting">
    <div class="heading"><span>{label}</span><strong>"{percent}%"</strong></div>
    <input
      type="range"
      aria-label={label}
      min={least}
      max={most}
      step={step}
      value={percent}
      on.input={on.slide(Percent.of(value) else return)}
    />
    <small>{hint}</small>
  </div>
}
