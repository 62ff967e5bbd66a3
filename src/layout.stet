// The bytes of the table that holds some values. None of this is built: the models of trimming and
// updating both give their results by it.

part proofs/layout

import ./format { count_slots, field, is_table, max_size, stored_offset }

// The table that holds these values, where an empty one is absent.
pub spec fn table_of(fields: [[u8]]) -> [u8] {
  opaque

  count = used_slots(fields, fields.size)
  [u8(0)] + offsets_before(fields, count + 1) + joined(fields, count)
}

// How many of the first `end` slots are left, once the empty ones at the end are dropped.
pub spec fn used_slots(fields: [[u8]], end: Int) -> Int {
  decreases end
  claim 0 <= result <= fields.size and (result == 0 or fields[result - 1].size > 0)
  claim if end <= fields.size {
    every slot in result..end { fields[slot].size == 0 }
  }

  if not (0 < end <= fields.size) { return 0 }
  if fields[end - 1].size > 0 { end } else { used_slots(fields, end - 1) }
}

// The values of the first `end` slots.
pub spec fn joined(fields: [[u8]], end: Int) -> [u8] {
  decreases end

  if 0 < end <= fields.size { joined(fields, end - 1) + fields[end - 1] } else { [] }
}

// Where a slot starts in `table_of(fields)`.
pub spec fn start_of(fields: [[u8]], slot: Int) -> Int {
  5 + 4 * used_slots(fields, fields.size) + joined(fields, slot).size
}

spec fn offsets_before(fields: [[u8]], end: Int) -> [u8] {
  decreases end
  claim result.size == 4 * max(end, 0)

  if end <= 0 {
    []
  } else {
    offsets_before(fields, end - 1) + four_bytes(start_of(fields, end - 1))
  }
}

spec fn four_bytes(n: Int) -> [u8] {
  if n < 0 { return [0, 0, 0, 0] }
  [u8(n % 256), u8(n / 256 % 256), u8(n / 256 / 256 % 256), u8(n / 256 / 256 / 256 % 256)]
}
