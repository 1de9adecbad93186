// The pack that the operator is following round the city.
import icons { Icon }
import ../console
import ../rules/custody { PackId }
import ./pack_facts

pub view PackCard() {
  <section class="panel pack-card" aria-label="Followed pack" tabindex="-1">
    if console.followed is some(id) {
      <Followed id={id}/>
    } else {
      <p class="invitation">
        <Icon name={icons.locate_fixed}/>
        "Click any pack to see why the planner treats it as it does, and to follow it round the city."
      </p>
    }
  </section>
}

view Followed(id: PackId) {
  live facts = pack_facts.facts_of(id, console.planned, console.plans)
  live duty = pack_facts.duty_of(id, console.planned, console.plans)

  <header>
    <h2>{@facts.serial}</h2>
    <span class="place">{@facts.place}</span>
    <button class="ghost icon small" aria-label="Stop following" on.click={console.follow(none)}>
      <Icon name={icons.x}/>
    </button>
  </header>
  <p class="vitals">
    "{@facts.percent}% · {@facts.degrees} °C · {@facts.cycles} cycles · batch {@facts.batch}"
  </p>
  <p class="why">
    if @duty is some(doing) {
      <strong class="duty-{doing.name}">"{doing.label}. "</strong>
      {pack_facts.reason_for(id, doing, console.planned)}
    } else if console.planned.fleet.is_on_scooter(id) {
      <strong>"In use. "</strong>
      "It comes back when the rider runs low."
    } else {
      <strong>"Spare. "</strong>
      "It rides along until a cabinet needs it."
    }
  </p>
  <button
    class="small"
    disabled={console.planned.fleet.packs[id].is_overheated()}
    on.click={console.give(:overheat(id))}
  >
    <Icon name={icons.flame}/>
    "Make it overheat"
  </button>
}
