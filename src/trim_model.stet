// What trimming means, byte for byte. None of this is built: the code in trim.stet is proved to
// give these bytes, and trim_laws.stet proves the promises about them.

part proofs/trimmed, proofs/trimming

import ./format { count_slots, field, is_table, max_size, stored_offset }
import ./layout {
  agree_in, agree_outside, finished_is_table_of, is_laid_out, joined, joined_grows,
  joined_is_no_larger, start_of, table_has_fields, table_of, used_slots,
}
import ./selection { Kept, Run, kept_of }

// What's left of a value. If it should be a table and isn't, the code refuses it (see `can_trim`).
pub spec fn trimmed(kept: Kept, value: [u8]) -> [u8] {
  opaque

  decreases (value.size, 1, 0)

  match kept {
    :nothing => []
    :part(runs) if is_table(value) => table_of(trimmed_before(runs, value, count_slots(value)))
    else => value
  }
}

// What's left of each of the first `end` slots.
spec fn trimmed_before(runs: [Run], table: [u8], end: Int) -> [[u8]] {
  decreases (table.size, 0, max(end, 0))

  if end <= 0 or table.size == 0 { return [] }
  trimmed_before(runs, table, end - 1) + [trimmed(kept_of(runs, end - 1), field(table, end - 1))]
}

pub spec fn trimmed_fields(runs: [Run], table: [u8]) -> [[u8]] {
  trimmed_before(runs, table, count_slots(table))
}

// Whether every value that the runs go into is a table.
pub spec fn can_trim(runs: [Run], table: [u8]) -> Bool {
  decreases table.size

  is_table(table) and every slot in 0..count_slots(table) {
    if kept_of(runs, slot) is :part(inner) and field(table, slot).size > 0 {
      can_trim(inner, field(table, slot))
    }
  }
}
