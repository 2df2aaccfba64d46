// The memory budget. Running out would leave stalls unanswered, so the record of milkings gives way
// first, and a load is judged in what that leaves free.
import server/config

// What the record of milkings leaves free. Saving them needs it, and so does judging a load, so it
// has to hold a large batch.
const spare_bytes = 16 << 20

// It leaves this much more for each unsaved milking, so that their list can double.
const spare_bytes_per_milking = 100

// How large a batch of milkings may get while a load is judged, and the most memory that it takes.
// Each of a batch's cows is looked up once, so small ones are slow.
pub table BatchSize | milkings: Size | cows: Size | bytes: Size {
  large             | 100_000        | 25_000     | 8 << 20
  small             | 10_000         | 2_000      | 1 << 20
}

expect BatchSize.large.bytes < spare_bytes

// `unsaved` is how many milkings are waiting for the disk already.
pub fn has_room_for_milking(unsaved: Size) -> Bool {
  config.has_memory_for_growth(spare_bytes + unsaved * spare_bytes_per_milking)
}

// Cows and treatments never give way, so they may have taken the spare memory.
pub fn batch_size() -> BatchSize {
  if config.has_memory_for_growth(BatchSize.large.bytes) { :large } else { :small }
}
