// How long each recall has gone without one of its packs reaching a van.
import ../rules/census { VanCounts }
import ../rules/fleet { Fleet }
import ../rules/pack { Batch, batch_count }
import ./day { Minute }

// Every batch has a clock. It runs only while the batch is recalled, and the packs alone say that,
// so lifting a recall stops it with nothing to do here.
pub type RecallClocks { starts: [Minute; batch_count] }

pub fn RecallClocks.new() -> RecallClocks { RecallClocks { starts: [0; batch_count] } }

// When the batch was recalled or its count in vans last rose. It's none if it isn't recalled.
pub fn RecallClocks.running_since(self, batch: Batch, fleet: Fleet) -> Minute? {
  claim (result is not none) == any pack in fleet.packs { pack.batch == batch and pack.is_recalled }

  if fleet.is_recalled(batch) { @starts[Int(batch)] } else { none }
}

// `before` is the fleet before the recall. If the batch was recalled already, its clock runs on.
pub fn RecallClocks.note_recall(edit self, batch: Batch, before: Fleet, now: Minute) {
  if not before.is_recalled(batch) { @starts[Int(batch)] = now }
}

// Starts the clock again for each batch whose count in vans has risen.
pub fn RecallClocks.note_progress(edit self, before: VanCounts, after: VanCounts, now: Minute) {
  claim every i, start in old @starts {
    @starts[i] == if after[i] > before[i] { now } else { start }
  }

  for i in 0..batch_count {
    if after[i] > before[i] { @starts[i] = now }
  }
}
