// The power cuts that have been booked ahead.
import ./cabinet { Happening }
import ./day { Minute, minutes_a_day }
import ./sites { Site }

// A cabinet prepares for this long before a cut.
const minutes_to_prepare = 3 * 60

pub const half_hour = 30
pub const longest_cut = 8 * 60

// Both of these are in minutes, and the first counts them from midnight.
pub type StartTime = Int where 0 <= it < minutes_a_day and it % half_hour == 0
pub type Length = Int where half_hour <= it <= longest_cut and it % half_hour == 0

pub type Scope = only(Site) | everywhere

pub fn Scope.has(self, site: Site) -> Bool { self == :everywhere or self == :only(site) }

// What the operator asks for.
pub data Request { scope: Scope, time: StartTime, length: Length }

// A cut lasts from its start, up to but not including its end.
pub data Cut { scope: Scope, start: Minute, end: Minute } where start < end

// The cut starts the next time after now that the clock shows the time that's asked for.
pub fn Request.cut(self, now: Minute) -> Cut {
  today = now - now % minutes_a_day + @time
  start = if today > now { today } else { today + minutes_a_day }
  Cut { scope: @scope, start, end: start + @length }
}

pub table Phase | label: Str {
  booked        | "Booked"
  preparing     | "Preparing"
  under_way     | "Under way"
  over          | "Over"
}

pub fn Cut.phase(self, now: Minute) -> Phase {
  if now >= @end { return :over }
  if now >= @start { return :under_way }
  if @start - now <= minutes_to_prepare { :preparing } else { :booked }
}

fn Cut.covers(self, site: Site, minute: Minute) -> Bool {
  @scope.has(site) and @start <= minute < @end
}

fn Cut.overlaps_at(self, site: Site, other: Cut) -> Bool {
  @scope.has(site) and other.scope.has(site) and @start < other.end and other.start < @end
}

pub type BookingId = Size

// What has happened at a booking's cabinets during its cut.
pub data Counts { swaps: Size = 0, turned_away: Size = 0, sent_elsewhere: Size = 0 }

fn Counts.add(edit self, happening: Happening) {
  match happening {
    :swapped(_, _) => @swaps += 1
    :turned_away(_, _) => @turned_away += 1
    :sent_on(_, _) => @sent_elsewhere += 1
    :serviced(_, _) => {}
  }
}

pub data Booking { key id: BookingId, cut: Cut, counts: Counts = Counts {} }

// The bookings are in order of start, and then as they were booked.
pub type Schedule { pub readonly bookings: List<Booking> = [], next_id: BookingId = 0 }

pub fn Schedule.new() -> Schedule { Schedule {} }

// The first cabinet at which this cut would overlap one that's booked.
pub fn Schedule.clash(self, cut: Cut) -> Site? {
  Site.all.first_where(site => @bookings.any(booking => booking.cut.overlaps_at(site, cut)))
}

// A cut that clashes at any cabinet is booked at none.
pub fn Schedule.book(edit self, cut: Cut) {
  if @clash(cut) is not none { return }
  place = @bookings.find_where(booking => booking.cut.start > cut.start) else @bookings.size
  @bookings.insert(place, Booking { id: @next_id, cut })
  @next_id += 1
}

// This cancels a booking, or dismisses one that's over.
pub fn Schedule.remove(edit self, id: BookingId) { @bookings.retain(booking => booking.id != id) }

pub fn Schedule.count(edit self, site: Site, now: Minute, happening: Happening) {
  for edit booking in @bookings {
    if booking.cut.covers(site, now) { booking.counts.add(happening) }
  }
}

pub fn Schedule.cuts_off(self, site: Site, now: Minute) -> Bool {
  @bookings.any(booking => booking.cut.covers(site, now))
}

// The first minute from now on that no booking covers at this cabinet.
pub fn Schedule.free_from(self, site: Site, now: Minute) -> Minute {
  var free = now
  for booking in @bookings {
    if booking.cut.covers(site, free) { free = booking.cut.end }
  }

  free
}

// The start of the cabinet's next cut, if that's near enough to prepare for.
pub fn Schedule.prepares_for(self, site: Site, now: Minute) -> Minute? {
  next = try @bookings.first_where(
    booking => booking.cut.scope.has(site) and booking.cut.phase(now) == :preparing
  )
  next.cut.start
}
