// Packs for the tests, written in the units that a person would use.
import ./pack { Batch, Pack, capacity, degree, one_percent }

pub fn sample(
  percent: Int,
  degrees: Int = 30,
  cycles: Int = 0,
  batch: Batch = :a,
  is_recalled: Bool = false,
) -> Pack {
  Pack {
    batch,
    charge: percent * one_percent,
    temperature: degrees * degree,
    wear: cycles * capacity,
    is_recalled,
  }
}
