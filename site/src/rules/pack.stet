// One battery pack, and how charging, riding and the air change it. Time passes a minute at a time,
// and energy is counted in watt-minutes, so a minute at 500 W adds 500 to a pack's charge.

// A full pack holds 1.5 kWh.
pub const capacity = 90_000
pub const one_percent = 900

// No slot's charger gives more than this.
pub const fastest_watts = 1200

// Temperatures are in thousandths of a degree Celsius.
pub const degree = 1000
pub const too_warm_from = 40_000
pub const overheated_from = 52_000
const hottest = 90_000

pub const worn_from_cycles = 600

pub type Charge = Int where 0 <= it <= capacity
pub type Percent = Int where 0 <= it <= 100
pub type Watts = Int where 0 <= it <= fastest_watts
pub type Temperature = Int where 0 <= it <= hottest

// Wear is all the energy that a pack has taken in, where hot charging counts for more.
const most_wear = 9999 * capacity
pub type Wear = Int where 0 <= it <= most_wear

pub table Batch | letter: Str | made: Str {
  a             | "A"         | "Mar 2024"
  b             | "B"         | "Sep 2024"
  c             | "C"         | "Feb 2025"
  d             | "D"         | "Aug 2025"
  e             | "E"         | "Jan 2026"
  f             | "F"         | "Jun 2026"
}

pub const batch_count = Batch.all.size

pub data Pack {
  batch: Batch,
  charge: Charge,
  temperature: Temperature,
  wear: Wear,
  is_recalled: Bool = false,
}

pub fn Pack.percent(self) -> Percent {
  // It's rounded down, so a rider never gets less than the figure says.
  claim result * capacity <= 100 * @charge < (result + 1) * capacity

  @charge / one_percent
}

pub fn Pack.degrees(self) -> Int {
  claim result * 1000 <= @temperature < (result + 1) * 1000

  @temperature / degree
}

pub fn Pack.cycles(self) -> Int { @wear / capacity }

pub fn Pack.is_worn(self) -> Bool { @cycles() >= worn_from_cycles }

// A pack that has been ridden hard comes back too warm to charge.
pub fn Pack.is_too_warm(self) -> Bool { @temperature >= too_warm_from }

pub fn Pack.is_overheated(self) -> Bool { @temperature >= overheated_from }

// A locked pack may be neither charged nor handed out.
pub fn Pack.is_locked(self) -> Bool {
  claim result == (@is_recalled or @temperature >= 52 * 1000)

  @is_recalled or @is_overheated()
}

pub fn Pack.may_charge(self) -> Bool {
  claim result == (not @is_recalled and @temperature < 40 * 1000)

  not @is_locked() and not @is_too_warm()
}

// The cells' resistance, as a percentage of a new pack's. It's why worn packs run hot.
fn Pack.resistance(self) -> Int { 100 + min(@cycles(), 1000) / 12 }

// How much a minute's charging warms the pack. Twice the power makes four times the heat.
pub fn Pack.heat_from(self, watts: Watts) -> Int { watts * watts / 3600 * @resistance() / 100 }

// Charges for a minute at up to `watts`, and returns what the pack took.
pub fn Pack.take_in(edit self, watts: Watts) -> Watts {
  claim result == if old @may_charge() { min(watts, capacity - old @charge) } else { 0 }
  claim @charge == old @charge + result
  claim @is_recalled == old @is_recalled and @batch == old @batch
  claim if not old @may_charge() { identical(self, old self) }

  // Charging never overheats a pack.
  claim @is_overheated() == old @is_overheated()

  if not @may_charge() { return 0 }
  taken = min(watts, capacity - @charge)
  stress_percent = 100 + max(@degrees() - 35, 0) * 10
  @temperature += @heat_from(taken)
  @charge += taken
  @wear = min(@wear + taken * stress_percent / 100, most_wear)
  taken
}

// Drives a scooter for a minute. A flat pack gives nothing, and so makes no heat.
pub fn Pack.give_out(edit self, watts: Watts) {
  claim @charge == max(old @charge - watts, 0)
  claim @temperature >= old @temperature
  claim @is_recalled == old @is_recalled and @batch == old @batch

  given = min(watts, @charge)
  @charge -= given
  @temperature = min(@temperature + given * @resistance() / 140, hottest)
}

// A cabinet's fans cool a pack faster than a closed battery bay does.
pub table Airflow | percent_a_minute: Int {
  still           | 3
  fanned          | 5
}

// The pack's temperature after a minute in this air.
pub fn Pack.temperature_after(self, air: Temperature, airflow: Airflow) -> Temperature {
  claim min(air, @temperature) <= result <= max(air, @temperature)

  @temperature + (air - @temperature) * airflow.percent_a_minute / 100
}
