// How the page words things.
import ../city/cabinet { Happening }
import ../city/day { Minute }
import ../city/rider
import ../rules/custody { PackId }
import ../rules/planner { Duty }
import ../rules/service { Work }

pub const second_city = "A second city runs alongside, with the same riders and your commands. Its cabinets share power evenly and hand out the fullest pack."

pub fn serial(id: PackId) -> Text { "P-{(id + 1).zero_pad(3)}" }

pub fn kilowatts(watts: Int) -> Text { "{(F64(watts) / 1000.0).to_fixed(1)} kW" }

// A time alone reads as the next one on the clock, so one that's further off has its day too.
pub fn time_ahead(time: Minute, now: Minute) -> Text {
  clock = day.clock_text(time)
  if time - now < day.minutes_a_day { clock } else { "{clock} on day {day.day_number(time)}" }
}

// `next_cut` is the start of the cut that the pack's cabinet is preparing for, if there is one.
pub fn reason(duty: Duty, next_cut: Minute?) -> Text {
  if duty == :fast and next_cut is some(start) {
    "A cut is booked for {day.clock_text(start)}, so the cabinet is getting every pack ready."
  } else {
    duty.reason
  }
}

pub fn story(happening: Happening) -> Text {
  match happening {
    :swapped(id, packs, kind) => {
      taken = packs.map(pack => "{serial(pack.id)} at {pack.percent}%").join(" and ")
      manner = if kind == :last_resort { " as a last resort" } else { "" }
      "{rider.name_of(id)} took {taken}{manner}"
    }
    :turned_away(id, true) => "{rider.name_of(id)} found no matched pair, and kept the old one"
    :turned_away(id, false) => "{rider.name_of(id)} found nothing ready, and kept the old pack"
    :sent_on(id, site) => "{rider.name_of(id)} was sent on to {site.title}"
    :serviced(van, work) => "Van {van + 1} {work_done(work)}"
  }
}

fn work_done(work: Work) -> Text {
  var deeds = List<Text>()
  if work.collected > 0 {
    deeds.push("collected {work.collected.with_noun("recalled pack", "recalled packs")}")
  }

  if work.stocked > 0 {
    deeds.push("left {work.stocked.with_noun("spare", "spares")}")
  }

  if work.rotated == :take_worn { deeds.push("took a worn pack off to a quieter cabinet") }
  if work.rotated == :leave_worn { deeds.push("brought a worn pack here for lighter work") }
  deeds.join(" and ")
}
