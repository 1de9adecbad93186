// What the operator promises a rider about the packs that a cabinet hands out.
import ./pack { Pack, Percent, one_percent }

const last_resort_minimum = 50

pub data Terms { minimum: Percent = 80, pair_gap: Percent = 5, has_last_resort: Bool = false }

// A last resort is an exception to the minimum charge, and to nothing else.
pub fn Terms.for_last_resort(self) -> Terms { Terms { ..self, minimum: last_resort_minimum } }

pub fn Terms.is_ready(self, pack: Pack) -> Bool {
  claim result == (not pack.is_locked() and pack.percent() >= @minimum)

  not pack.is_locked() and pack.charge >= @minimum * one_percent
}

// The energy that the pack has to take in to reach the minimum charge.
pub fn Terms.shortfall(self, pack: Pack) -> Int { max(@minimum * one_percent - pack.charge, 0) }

// Two packs in one scooter are wired together, so a fuller one would pour itself into the other.
pub fn Terms.are_matched(self, one: Pack, other: Pack) -> Bool {
  claim result == (100 * (one.charge - other.charge).abs() <= @pair_gap * 90_000)

  (one.charge - other.charge).abs() <= @pair_gap * one_percent
}
