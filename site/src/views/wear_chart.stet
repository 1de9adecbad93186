// How worn the packs are, and which of them are doing the work, in each city.
import ../city/city { City }
import ../console
import ../rules/census { Census }
import ../rules/pack { worn_from_cycles }

const cycles_a_band = 100
const band_count = 8
const band_width = 76.0
const height = 130.0

pub view WearChart() {
  live ours = bands_of(console.planned)
  live theirs = bands_of(console.ordinary)
  live tallest = (@ours + @theirs).map(band => band.total()).max() else 1

  <div class="wear">
    <p>
      "Worn packs run hotter, so the planner favors fresher ones. It rests worn packs when it can,"
      " and has the vans move them to quiet cabinets."
    </p>
    <Bands title="With the planner" bands={@ours} tallest={@tallest}/>
    <Bands title="Without it" bands={@theirs} tallest={@tallest}/>
    <ul class="legend">
      <li class="on-scooters"><i class="swatch"></i>"On scooters"</li>
      <li class="in-slots"><i class="swatch"></i>"In slots"</li>
      <li class="in-vans"><i class="swatch"></i>"In vans"</li>
      <li>"Each bar is a range of charge cycles."</li>
    </ul>
  </div>
}

// The last band takes every pack that's beyond the others.
fn bands_of(city: City) -> List<Census> {
  List.filled_by(
    band_count,
    band => census.of_those(
      city.fleet,
      pack => min(pack.cycles() / cycles_a_band, band_count - 1) == band,
    ),
  )
}

view Bands(title: Str, bands: [Census], tallest: Int) {
  live first_worn = worn_from_cycles / cycles_a_band
  live worn = bands[@first_worn..]
  live scale = height / F64(tallest)

  <figure>
    <figcaption>
      <h3>{title}</h3>
      <span class="worn-count">
        "{@worn.sum(band => band.on_scooters)} of {@worn.sum(band => band.total())} worn packs are on scooters"
      </span>
    </figcaption>
    <svg
      viewBox="0 -20 {band_width * F64(band_count)} {height + 38.0}"
      role="img"
      aria-label="Packs by wear"
    >
      <rect
        class="worn-zone"
        x={band_width * F64(@first_worn)}
        y="-20"
        width={band_width * F64(band_count - @first_worn)}
        height={height + 20.0}
        rx="4"
      />
      <text class="worn-name" x={band_width * F64(band_count) - 24.0} y="-6">"Worn"</text>
      for i, band in bands key i {
        <g class="band" transform="translate({band_width * F64(i)} {height})">
          <Bar band={band} scale={@scale}/>
          <text class="total" x={band_width / 2.0} y={-F64(band.total()) * @scale - 4.0}>
            "{band.total()}"
          </text>
          <text x={band_width / 2.0} y="14">{band_name(i)}</text>
        </g>
      }
    </svg>
  </figure>
}

// The parts are drawn from the tallest down, so that each covers the foot of the one before.
view Bar(band: Census, scale: F64) {
  <g transform="scale(1 {-scale})">
    <rect class="in-vans" x="6" width={band_width - 12.0} height={band.total()}/>
    <rect
      class="in-slots"
      x="6"
      width={band_width - 12.0}
      height={band.on_scooters + band.in_slots}
    />
    <rect class="on-scooters" x="6" width={band_width - 12.0} height={band.on_scooters}/>
  </g>
}

fn band_name(band: Int) -> Text {
  from = band * cycles_a_band
  if band == band_count - 1 { "{from}+" } else { "{from}–{from + cycles_a_band - 1}" }
}
