// Where each production batch is, the buttons that recall one, and whether a recall is stuck.
import ../city/warnings
import ../console
import ../rules/census { Census }
import ../rules/pack { Batch }

pub view Recalls() {
  live all = census.of_fleet(console.planned.fleet)
  live overload = warnings.overload(console.planned)

  <section class="panel" aria-label="Batches">
    <h3>"Where the {@all.total()} packs are"</h3>
    <dl class="census">
      <div class="on-scooters">
        <dd>"{@all.on_scooters}"</dd><dt><i class="swatch"></i>"scooters"</dt>
      </div>
      <div class="in-slots"><dd>"{@all.in_slots}"</dd><dt><i class="swatch"></i>"slots"</dt></div>
      <div class="in-vans"><dd>"{@all.in_vans}"</dd><dt><i class="swatch"></i>"vans"</dt></div>
    </dl>
    <ul>
      for batch in Batch.all { <BatchRow batch={batch}/> }
    </ul>
    // Above the rows, this would push another batch's Lift under the pointer as it appeared.
    if @overload is some(overload) {
      <div class="alert warning overload" role="alert">
        <p>
          "These recalls can't all finish: {overload.recalled} packs are recalled, and the vans hold {overload.racks}."
        </p>
      </div>
    }
  </section>
}

view BatchRow(batch: Batch) {
  live found = census.of_batch(console.planned.fleet, batch)
  live is_recalled = console.planned.fleet.is_recalled(batch)
  live stall = warnings.stall(console.planned, batch)

  <li class="batch" class.recalled={@is_recalled}>
    <span class="name"><strong>"Batch {batch.letter}"</strong>" "<small>{batch.made}</small></span>
    <div class="spread" role="img" aria-label={progress(@found)}>
      <i class="on-scooters" style.width="{share(@found.on_scooters, @found)}%"></i>
      <i class="in-slots" style.width="{share(@found.in_slots, @found)}%"></i>
      <i class="in-vans" style.width="{share(@found.in_vans, @found)}%"></i>
    </div>
    <button
      class="small"
      aria-label={
        if @is_recalled {
          "Lift the recall of batch {batch.letter}"
        } else {
          "Recall batch {batch.letter}"
        }
      }
      on.click={console.give(:set_recalled(batch, not @is_recalled))}
    >
      if @is_recalled { "Lift" } else { "Recall" }
    </button>
    if @is_recalled {
      <div class="report">
        <p class="progress">{progress(@found)}</p>
        if @stall is some(stall) {
          <div class="alert warning">
            <p>"None has reached a van for {stall.hours.with_noun("hour")}"</p>
            if stall.has_nothing_to_trade { <p>"No cabinet has a pack ready to trade."</p> }
          </div>
        }
      </div>
    }
  </li>
}

fn share(count: Size, found: Census) -> F64 { F64(count) * 100.0 / F64(found.total()) }

fn progress(found: Census) -> Text {
  if found.is_all_in_vans() { return "All {found.total()} are back in the vans" }
  "{found.on_scooters} on scooters, {found.in_slots} in slots, {found.in_vans} in vans"
}
