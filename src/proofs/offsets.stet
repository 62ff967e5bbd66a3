// Why testing a row of offsets at a time finds just the tables.

part of scan

// Offsets that never fall as signed numbers are in order, unless they pass from the upper half of
// their range to the lower.
proof fn rise_without_falls(head: [u8], count: Int) {
  require count >= 0, every slot in 0..count { not falls_at(head, slot) }
  decreases count
  claim every j in 0..count + 1 {
    every i in 0..j + 1 { signed_offset(head, i) <= signed_offset(head, j) }
  }

  if count > 0 { rise_without_falls(head, count - 1) }
}

// `head` and `table` start at the same byte, and either may be the longer.
pub proof fn is_short_table(head: [u8], table: [u8], count: Int) {
  require has_right_ends(head, count, table.size),
    every slot in 0..count { not falls_at(head, slot) }
  require 5 + 4 * count <= max(table.size, 1 << 30)
  require every at in 0..min(head.size, table.size) { head[at] == table[at] }
  claim is_table(table) and count_slots(table) == count
  claim every slot in 0..count + 1 { stored_offset(table, slot) == stored_offset(head, slot) }
  claim every slot in 0..count {
    rises_at(head, slot) == (stored_offset(table, slot) < stored_offset(table, slot + 1))
  }

  rise_without_falls(head, count)
}
