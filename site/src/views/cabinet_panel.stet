// One cabinet close up: what it expects, where its power goes, and what's in each slot.
import icons { Icon }
import ../city/cabinet { Supply, full_supply }
import ../city/day
import ../city/sites { Site }
import ../console
import ../rules/planner { Order }
import ./slot { Slot }
import ./words

pub view CabinetPanel(site: Site) {
  live orders = console.plans[site.cabinet()]
  live next_cut = console.planned.schedule.prepares_for(site, console.planned.now)

  <section class="panel cabinet" aria-label="Selected cabinet">
    <header>
      <h2>{site.title}</h2>
      <button
        class="ghost icon small"
        aria-label="Previous cabinet"
        on.click={console.select(site.beside(-1))}
      >
        <Icon name={icons.chevron_left}/>
      </button>
      <button
        class="ghost icon small"
        aria-label="Next cabinet"
        on.click={console.select(site.beside(1))}
      >
        <Icon name={icons.chevron_right}/>
      </button>
    </header>
    <Demand site={site}/>
    <div class="slots">
      for number, order in @orders key number {
        <Slot
          id={console.planned.fleet.at(:slot(site.cabinet(), number))}
          order={order}
          reason={words.reason(order.duty, @next_cut)}
        />
      }
    </div>
    <Power site={site} orders={@orders}/>
    <History site={site}/>
  </section>
}

view Demand(site: Site) {
  live ready = console.planned.ready_at(site).size
  live waiting = console.planned.waiting_at(site)

  <dl class="demand">
    <div>
      <dd>"{@ready}"</dd>
      <dt>
        if @ready == 1 { "pack ready" } else { "packs ready" }
      </dt>
    </div>
    <div><dd>"{console.planned.outlook(site).next_hour}"</dd><dt>"needed in the hour"</dt></div>
    <div>
      <dd>"{@waiting}"</dd>
      <dt>
        if @waiting == 1 { "rider waiting" } else { "riders waiting" }
      </dt>
    </div>
  </dl>
}

view Power(site: Site, orders: [Order]) {
  live cabinet = console.planned.cabinets[site.cabinet()]
  live is_cut = console.planned.is_cut(site)
  live drawn = orders.sum(order => order.watts)

  fn set_supply(watts: Int) {
    console.give(:set_supply(site, Supply.of(watts) else return))
  }

  <div class="power">
    <div class="power-heading">
      <h3>"Power"</h3>
      <span class="draw" class.cut={@is_cut}>
        if @cabinet.is_cut_by_hand {
          "Cut off"
        } else if @is_cut {
          end = console.planned.schedule.free_from(site, console.planned.now)
          "Booked cut until {words.time_ahead(end, console.planned.now)}"
        } else {
          "Drawing {words.kilowatts(@drawn)} of {words.kilowatts(@cabinet.supply)}"
        }
      </span>
      <button class="small" on.click={console.toggle_power(site)}>
        if @cabinet.is_cut_by_hand {
          <Icon name={icons.zap}/>"Restore power"
        } else {
          <Icon name={icons.zap_off}/>"Cut power"
        }
      </button>
    </div>
    <div class="power-bar" aria-hidden="true">
      for number, order in orders key number {
        if order.watts > 0 {
          <i
            class="share duty-{order.duty.name}"
            style.width="{percent_of_supply(order.watts)}%"
          ></i>
        }
      }
      <i
        class="withheld"
        style.width="{percent_of_supply(full_supply - console.planned.limit(site))}%"
      ></i>
    </div>
    <label class="limit">
      "Power limit"
      <input
        type="range"
        aria-valuetext={words.kilowatts(@cabinet.supply)}
        min="0"
        max={full_supply}
        step="300"
        disabled={@is_cut}
        value={Int(@cabinet.supply)}
        on.input={set_supply(value)}
      />
    </label>
  </div>
}

fn percent_of_supply(watts: Int) -> F64 { F64(watts) * 100.0 / F64(full_supply) }

view History(site: Site) {
  live events = console.planned.cabinets[site.cabinet()].events

  <h3>"Latest here"</h3>
  <ol class="history">
    for event in @events {
      <li class.refusal={event.happening is :turned_away(_, _)}>
        <time>{day.clock_text(event.at)}</time>
        <span>{words.story(event.happening)}</span>
      </li>
    }
  </ol>
}
