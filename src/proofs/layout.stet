// Lemmas about how a table's values are laid out.

part of layout

// Whether `bytes` begin as `table_of(fields)` does, in its first `done` offsets and values.
pub spec fn is_laid_out(bytes: [u8], fields: [[u8]], done: Int) -> Bool {
  0 <= done <= used_slots(fields, fields.size)
    and start_of(fields, done) <= bytes.size
    and bytes[0] == 0
    and bytes[start_of(fields, 0)..start_of(fields, done)] == joined(fields, done)
    and every slot in 0..done { stored_offset(bytes, slot) == start_of(fields, slot) }
}

pub spec fn is_finished(bytes: [u8], fields: [[u8]]) -> Bool {
  count = used_slots(fields, fields.size)
  is_laid_out(bytes, fields, count)
    and bytes.size == start_of(fields, count)
    and stored_offset(bytes, count) == bytes.size
}

pub spec fn has_fields(table: [u8], fields: [[u8]]) -> Bool {
  is_table(table)
    and count_slots(table) == used_slots(fields, fields.size)
    and every slot in 0..max(fields.size, max_size + 1) {
      field(table, slot) == if slot < fields.size { fields[slot] } else { [] }
    }
}

pub proof fn joined_grows(fields: [[u8]], first: Int, end: Int) {
  require 0 <= first <= end <= fields.size
  decreases end
  claim joined(fields, first).is_prefix_of(joined(fields, end))

  if first < end { joined_grows(fields, first, end - 1) }
}

proof fn finished_has_fields(bytes: [u8], fields: [[u8]]) {
  require is_finished(bytes, fields)
  claim has_fields(bytes, fields)

  count = used_slots(fields, fields.size)
  prove every j in 0..count + 1 {
    every i in 0..j + 1 { stored_offset(bytes, i) <= stored_offset(bytes, j) }
  } by {
    joined_grows(fields, i, j)
  }

  prove every slot in 0..count { field(bytes, slot) == fields[slot] } by {
    joined_grows(fields, slot + 1, count)
  }
}

proof fn offsets_read_back(fields: [[u8]], end: Int, slot: Int) {
  require 0 <= slot < end
  decreases end
  claim offsets_before(fields, end)[4 * slot..4 * slot + 4] == four_bytes(start_of(fields, slot))

  if slot < end - 1 { offsets_read_back(fields, end - 1, slot) }
}

pub proof fn table_has_fields(fields: [[u8]]) {
  require table_of(fields).size <= max_size
  claim has_fields(table_of(fields), fields)

  count = used_slots(fields, fields.size)
  table = table_of(fields)
  prove every slot in 0..count + 1 { stored_offset(table, slot) == start_of(fields, slot) } by {
    joined_grows(fields, slot, count)
    offsets_read_back(fields, count + 1, slot)
  }

  finished_has_fields(table, fields)
}

proof fn same_values(a: [u8], b: [u8], end: Int) {
  require is_table(a), is_table(b), 0 <= end <= count_slots(a), count_slots(a) == count_slots(b)
  require every slot in 0..count_slots(a) { field(a, slot) == field(b, slot) }
  decreases end
  claim every slot in 0..end + 1 { stored_offset(a, slot) == stored_offset(b, slot) }
  claim every at in stored_offset(a, 0)..stored_offset(a, end) { a[at] == b[at] }

  if end > 0 { same_values(a, b, end - 1) }
}

proof fn same_offset(a: [u8], b: [u8], slot: Int) {
  require 0 <= slot,
    5 + 4 * slot <= min(a.size, b.size),
    stored_offset(a, slot) == stored_offset(b, slot)
  claim every at in 1 + 4 * slot..5 + 4 * slot { a[at] == b[at] }
}

// A table has only one encoding.
pub proof fn same_tables(a: [u8], b: [u8]) {
  require is_table(a),
    is_table(b),
    every slot in 0..max_size + 1 { field(a, slot) == field(b, slot) }
  claim a == b

  same_values(a, b, count_slots(a))
  prove every at in 1..stored_offset(a, 0) { a[at] == b[at] } by { same_offset(a, b, (at - 1) / 4) }
}

pub proof fn finished_is_table_of(bytes: [u8], fields: [[u8]]) {
  require is_finished(bytes, fields)
  claim bytes == table_of(fields)

  finished_has_fields(bytes, fields)
  table_has_fields(fields)
  same_tables(bytes, table_of(fields))
}

pub proof fn joined_is_no_larger(fields: [[u8]], table: [u8], end: Int) {
  require is_table(table), 0 <= end <= fields.size, fields.size == count_slots(table)
  require every slot in 0..fields.size { fields[slot].size <= field(table, slot).size }
  decreases end
  claim joined(fields, end).size <= stored_offset(table, end) - stored_offset(table, 0)

  if end > 0 { joined_is_no_larger(fields, table, end - 1) }
}

pub spec fn agree_in(a: [u8], b: [u8], from: Int, to: Int) -> Bool {
  a.size == b.size and every at in max(from, 0)..min(to, a.size) { a[at] == b[at] }
}

pub spec fn agree_outside(a: [u8], b: [u8], from: Int, to: Int) -> Bool {
  agree_in(a, b, 0, from) and agree_in(a, b, to, a.size)
}

pub proof fn same_offsets(a: [u8], b: [u8], end: Int) {
  require agree_in(a, b, 0, 1 + 4 * end)
  claim every slot in 0..end { stored_offset(a, slot) == stored_offset(b, slot) }
}
