// The figures for one day, from midnight.
import ../rules/pack { Pack }
import ./day { Minute }

pub const minutes_a_sample = 10

pub data Hour { served: Size = 0, turned_away: Size = 0, packs_out: Size = 0, worn_out: Size = 0 }

pub type Tally {
  pub readonly hours: List<Hour> = List.filled(24, Hour {}),
  // How many packs were ready across the city, at each sample so far.
  pub readonly ready: List<Size> = [],
}

pub fn Tally.new() -> Tally { Tally {} }

pub fn Tally.count_swap(edit self, now: Minute, handed_out: [Pack]) {
  edit hour = @hours[day.hour_of(now)]
  hour.served += 1
  hour.packs_out += handed_out.size
  hour.worn_out += handed_out.count(pack => pack.is_worn())
}

pub fn Tally.count_turned_away(edit self, now: Minute) { @hours[day.hour_of(now)].turned_away += 1 }

pub fn Tally.sample(edit self, ready: Size) { @ready.push(ready) }

pub fn Tally.served(self) -> Int { @hours.sum(hour => hour.served) }

pub fn Tally.turned_away(self) -> Int { @hours.sum(hour => hour.turned_away) }

// The share of the packs handed out that were worn, to the nearest percent.
pub fn Tally.worn_percent(self) -> Int {
  total = @hours.sum(hour => hour.packs_out)
  if total == 0 {
    0
  } else {
    (@hours.sum(hour => hour.worn_out) * 100 + total / 2) / total
  }
}
