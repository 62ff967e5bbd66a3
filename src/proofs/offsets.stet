// Why testing a row of offsets at a time finds just the tables.

part of scan

// Offsets that never fall as signed numbers are in order, unless they pass from the upper half of
// their range to the lower.
proof fn rise_without_falls(head: [u8], count: Int) {
  require count >= 0, every slot in 0..count { not falls_at(head, slot) }
  decreases count
  claim every j in 0..count + 1 {
    every i in 0..j + 1 { signed_offset(head, i) <= signed_offset(head, j) }
  }

  if count > 0 { rise_without_falls(head, count - 1) }
}

// `head` and `table` start at the same byte, and either may be the longer.
pub proof fn is_short_table(head: [u8], table: [u8], count: Int) {
  require has_right_ends(head, count, table.size),
    every slot in 0..count { not falls_at(head, slot) }
  require 5 + 4 * count <= max(table.size, 1 << 30)
  require every at in 0..min(head.size, table.size) { head[at] == table[at] }
  claim is_table(table) and count_slots(table) == count
  claim every slot in 0..count + 1 { stored_offset(table, slot) == stored_offset(head, slot) }
  claim every slot in 0..count {
    rises_at(head, slot) == (stored_offset(table, slot) < stored_offset(table, slot + 1))
  }

  rise_without_falls(head, count)
  prove signed_offset(head, 0) <= signed_offset(head, count)
  prove 5 + 4 * count <= table.size
  prove every slot in 0..count + 1 { stored_offset(table, slot) == stored_offset(head, slot) }
  prove every slot in 0..count + 1 {
    signed_offset(head, 0) <= signed_offset(head, slot) <= signed_offset(head, count)
  }

  prove offsets_rise(table, count)
}

proof fn rotation_tests_tag(head: [u8], rotated: u64) {
  require head.size >= 8, rotated < few
  require rotated == ((head.load_le64(0) & 0xff_ffff_ffff) -% u64(9 << 8)).rotate_right(10)
  claim head[0] == 0 and stored_offset(head, 0) == 9 + 4 * Int(rotated)

  prove head.load_le64(0) & 0xff_ffff_ffff == (9 + 4 * Int(rotated)) << 8 by bits
}

pub proof fn joins_rows(low: u32, high: u32) {
  claim every k in 0..32 {
    has_bit32(low | (high <<% row), k)
      == (has_bit32(low, k) or (k >= row and has_bit32(high, k - row)))
  } by bits
}

pub proof fn low_bits_are_clear(bits: u32, count: Int) {
  require 0 <= count <= few, bits.trailing_zeros() >= count
  claim every k in 0..32 { k >= count or not has_bit32(bits, k) } by bits
}

proof fn keeps_low_bits(bits: u32, count: Int) {
  require 0 <= count <= few
  claim every k in 0..32 {
    has_bit32(bits & ((u32(1) <<% count) -% 1), k) == (k < count and has_bit32(bits, k))
  } by bits
}
