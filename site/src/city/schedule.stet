// The power cuts that have been booked ahead.
import ./cabinet { Happening }
import ./day { Minute, minutes_a_day }
import ./sites { Site }

// A cabinet prepares for this long before a cut.
const minutes_to_prepare = 3 * 60

pub const half_hour = 30
pub const longest_cut = 8 * 60

// Both of these are in minutes, and the first counts them from midnight.
pub type StartTime = Int where 0 <= it < minutes_a_day and it % half_hour == 0
pub type Length = Int where half_hour <= it <= longest_cut and it % half_hour == 0

pub type Scope = only(Site) | everywhere

pub fn Scope.has(self, site: Site) -> Bool { self == :everywhere or self == :only(site) }

// What the operator asks for.
pub data CutRequest { scope: Scope, time: StartTime, length: Length }

// A cut lasts from its start, up to but not including its end.
pub data Cut { scope: Scope, start: Minute, end: Minute } where start < end

pub fn CutRequest.cut(self, now: Minute) -> Cut {
  // The cut starts the next time after now that the clock shows the time that's asked for.
  claim now < result.start <= now + 24 * 60 and result.start % (24 * 60) == @time
  claim result.end == result.start + @length and result.scope == @scope

  today = now - now % minutes_a_day + @time
  start = if today > now { today } else { today + minutes_a_day }
  Cut { scope: @scope, start, end: start + @length }
}

pub table Phase | label: Str {
  booked        | "Booked"
  preparing     | "Preparing"
  under_way     | "Under way"
  over          | "Over"
}

pub fn Cut.phase(self, now: Minute) -> Phase {
  claim match result {
    :booked => now < @start - 180
    :preparing => @start - 180 <= now < @start
    :under_way => @start <= now < @end
    :over => @end <= now
  }

  if now >= @end { return :over }
  if now >= @start { return :under_way }
  if @start - now <= minutes_to_prepare { :preparing } else { :booked }
}

// The claims use this, and share no code with what they check.
pub spec fn Cut.is_in_force(self, site: Site, minute: Int) -> Bool {
  @start <= minute < @end and if @scope is :only(named) { named == site }
}

// Whether the cabinet would be under both cuts at once. If so, it is when the later one starts.
pub spec fn Cut.collides_at(self, site: Site, other: Cut) -> Bool {
  later = max(@start, other.start)
  @is_in_force(site, later) and other.is_in_force(site, later)
}

fn Cut.covers(self, site: Site, minute: Minute) -> Bool {
  @scope.has(site) and @start <= minute < @end
}

fn Cut.overlaps_at(self, site: Site, other: Cut) -> Bool {
  @scope.has(site) and other.scope.has(site) and @start < other.end and other.start < @end
}

pub type BookingId = Size

// What has happened at a booking's cabinets during its cut.
pub data Counts { swaps: Size = 0, turned_away: Size = 0, sent_elsewhere: Size = 0 }

fn Counts.add(edit self, happening: Happening) {
  match happening {
    :swapped(_, _, _) => @swaps += 1
    :turned_away(_, _) => @turned_away += 1
    :sent_on(_, _) => @sent_elsewhere += 1
    :serviced(_, _) => {}
  }
}

pub data Booking { key id: BookingId, cut: Cut, counts: Counts = Counts {} }

pub type Schedule { pub readonly bookings: List<Booking> = [], next_id: BookingId = 0 }
  // Ids are given out in turn, so cancelling one booking can't cancel another.
  claim @bookings.all_distinct(booking => booking.id)
  claim every booking in @bookings { booking.id < @next_id }
  // The bookings are in order of start, and then as they were booked.
  claim every i, later in @bookings {
    every earlier in @bookings[..i] {
      earlier.cut.start < later.cut.start
        or (earlier.cut.start == later.cut.start and earlier.id < later.id)
    }
  }
  // No cabinet has two bookings in one minute.
  claim every one in @bookings {
    every other in @bookings {
      one.id == other.id or every site: Site { not one.cut.collides_at(site, other.cut) }
    }
  }

// Whether the same cuts are booked, whatever has been counted in them.
pub spec fn keeps_bookings(before: Schedule, after: Schedule) -> Bool {
  after.bookings.size == before.bookings.size and every i, booking in before.bookings {
    after.bookings[i].id == booking.id and after.bookings[i].cut == booking.cut
  }
}

pub spec fn Schedule.is_taken(self, site: Site, cut: Cut) -> Bool {
  any booking in @bookings { booking.cut.collides_at(site, cut) }
}

// Whether the cut was refused whole if any of its cabinets was taken, and else is the one addition.
pub spec fn answers_booking(before: Schedule, after: Schedule, cut: Cut) -> Bool {
  if any site: Site { before.is_taken(site, cut) } { return identical(after, before) }
  any place in 0..=before.bookings.size {
    after.bookings
      == before.bookings[..place] + [Booking { id: before.next_id, cut }] + before.bookings[place..]
  }
}

// Whether a cut starts at this cabinet within three hours after now.
pub spec fn Schedule.has_cut_soon(self, site: Site, now: Minute) -> Bool {
  any booking in @bookings {
    booking.cut.is_in_force(site, booking.cut.start) and now < booking.cut.start <= now + 180
  }
}

pub fn Schedule.new() -> Schedule { Schedule {} }

// The first cabinet at which this cut would overlap one that's booked.
pub fn Schedule.clash(self, cut: Cut) -> Site? {
  claim if result is some(site) { @is_taken(site, cut) }
  claim every site: Site {
    if @is_taken(site, cut) { result is some(first) and Int(first) <= Int(site) }
  }

  Site.all.first_where(site => @bookings.any(booking => booking.cut.overlaps_at(site, cut)))
}

pub fn Schedule.book(edit self, cut: Cut) {
  claim answers_booking(old self, self, cut)
  claim every booking in old @bookings { @bookings.has(booking) }

  if @clash(cut) is not none { return }
  place = @bookings.find_where(booking => booking.cut.start > cut.start) else @bookings.size
  @bookings.insert(place, Booking { id: @next_id, cut })
  @next_id += 1
}

// This cancels a booking, or dismisses one that's over.
pub fn Schedule.remove(edit self, id: BookingId) {
  claim @bookings == (old @bookings).filter(booking => booking.id != id)

  @bookings.retain(booking => booking.id != id)
}

pub fn Schedule.count(edit self, site: Site, now: Minute, happening: Happening) {
  claim keeps_bookings(old self, self)

  for edit booking in @bookings {
    if booking.cut.covers(site, now) { booking.counts.add(happening) }
  }
}

pub fn Schedule.cuts_off(self, site: Site, now: Minute) -> Bool {
  claim result == any booking in @bookings { booking.cut.is_in_force(site, now) }

  @bookings.any(booking => booking.cut.covers(site, now))
}

// The first minute from now on that no booking covers at this cabinet.
pub fn Schedule.free_from(self, site: Site, now: Minute) -> Minute {
  var free = now
  for booking in @bookings {
    if booking.cut.covers(site, free) { free = booking.cut.end }
  }

  free
}

// The start of the cabinet's next cut, if that's near enough to prepare for.
pub fn Schedule.prepares_for(self, site: Site, now: Minute) -> Minute? {
  claim (result is not none) == @has_cut_soon(site, now)

  next = try @bookings.first_where(
    booking => booking.cut.scope.has(site) and booking.cut.phase(now) == :preparing
  )
  next.cut.start
}
