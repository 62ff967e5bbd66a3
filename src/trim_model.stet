// What trimming means, byte for byte. None of this is built: the code in trim.stet is proved to
// give these bytes, and trim_laws.stet proves the promises about them.

part proofs/layout, proofs/trimming

import ./format { count_slots, field, is_table, max_size, offsets_rise, stored_offset }
import ./selection { Kept, Run, kept_of }

// What's left of a value. If it should be a table and isn't, the code refuses it (see `can_trim`).
pub spec fn trimmed(kept: Kept, value: [u8]) -> [u8] {
  opaque

  decreases (value.size, 1, 0)

  match kept {
    :nothing => []
    :part(runs) if is_table(value) => table_of(trimmed_before(runs, value, count_slots(value)))
    else => value
  }
}

// What's left of each of the first `end` slots.
spec fn trimmed_before(runs: [Run], table: [u8], end: Int) -> [[u8]] {
  decreases (table.size, 0, max(end, 0))

  if end <= 0 or table.size == 0 { return [] }
  trimmed_before(runs, table, end - 1) + [trimmed(kept_of(runs, end - 1), field(table, end - 1))]
}

pub spec fn trimmed_fields(runs: [Run], table: [u8]) -> [[u8]] {
  trimmed_before(runs, table, count_slots(table))
}

// Whether every value that the runs go into is a table.
pub spec fn can_trim(runs: [Run], table: [u8]) -> Bool {
  decreases table.size

  is_table(table) and every slot in 0..count_slots(table) {
    if kept_of(runs, slot) is :part(inner) and field(table, slot).size > 0 {
      can_trim(inner, field(table, slot))
    }
  }
}

// The table that holds these values, where an empty one is absent.
pub spec fn table_of(fields: [[u8]]) -> [u8] {
  opaque

  count = used_slots(fields, fields.size)
  [u8(0)] + offsets_before(fields, count + 1) + joined(fields, count)
}

// How many of the first `end` slots are left, once the empty ones at the end are dropped.
pub spec fn used_slots(fields: [[u8]], end: Int) -> Int {
  decreases end
  claim 0 <= result <= fields.size and (result == 0 or fields[result - 1].size > 0)
  claim if end <= fields.size {
    every slot in result..end { fields[slot].size == 0 }
  }

  if not (0 < end <= fields.size) { return 0 }
  if fields[end - 1].size > 0 { end } else { used_slots(fields, end - 1) }
}

// The values of the first `end` slots.
pub spec fn joined(fields: [[u8]], end: Int) -> [u8] {
  decreases end

  if 0 < end <= fields.size { joined(fields, end - 1) + fields[end - 1] } else { [] }
}

// Where a slot starts in `table_of(fields)`.
pub spec fn start_of(fields: [[u8]], slot: Int) -> Int {
  5 + 4 * used_slots(fields, fields.size) + joined(fields, slot).size
}

spec fn offsets_before(fields: [[u8]], end: Int) -> [u8] {
  decreases end
  claim result.size == 4 * max(end, 0)

  if end <= 0 {
    []
  } else {
    offsets_before(fields, end - 1) + four_bytes(start_of(fields, end - 1))
  }
}

spec fn four_bytes(n: Int) -> [u8] {
  if n < 0 { return [0, 0, 0, 0] }
  [u8(n % 256), u8(n / 256 % 256), u8(n / 256 / 256 % 256), u8(n / 256 / 256 / 256 % 256)]
}
