// One door of a cabinet.
import icons { Icon }
import ../console
import ../rules/custody { PackId }
import ../rules/pack { Pack }
import ../rules/planner { Order }
import ./live_tip { LiveTip }
import ./words

pub view Slot(id: PackId?, order: Order, reason: Str) {
  <LiveTip text={reason}><Door id={id} order={order}/></LiveTip>
}

view Door(id: PackId?, order: Order) {
  if id is some(held) {
    pack = console.planned.fleet.packs[held]
    <button
      aria-pressed={console.followed == held}
      on.click={console.follow(if console.followed == held { none } else { held })}
      class="plain slot duty-{order.duty.name}"
      class.charging={order.watts > 0}
    >
      <Battery pack={pack}/>
      <span class="percent">"{pack.percent()}%"</span>
      <span class="degrees" class.warm={pack.is_too_warm()}>"{pack.degrees()}°"</span>
      <span class="duty">{order.duty.label}</span>
      <span class="serial">{words.serial(held)}</span>
      <span class="watts">
        if order.watts > 0 {
          "{order.watts} W"
        } else if pack.is_locked() {
          <Icon name={icons.lock}/>
        } else if pack.is_worn() {
          "worn"
        }
      </span>
    </button>
  } else {
    <div class="slot duty-empty">
      <span class="duty">{order.duty.label}</span>
    </div>
  }
}

// The notch is at the minimum charge.
view Battery(pack: Pack) {
  <span class="battery" aria-hidden="true">
    <i class="level" style.height="{pack.percent()}%"></i>
    <i class="notch" style.bottom="{console.planned.terms.minimum}%"></i>
  </span>
}
