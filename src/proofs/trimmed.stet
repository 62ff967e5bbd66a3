// Lemmas about the values of a trimmed table.

part of trim_model

proof fn trims_first_fields(runs: [Run], table: [u8], end: Int) {
  require table.size > 0, end >= 0
  decreases end

  spec fields = trimmed_before(runs, table, end)
  claim fields.size == end
  claim every slot in 0..fields.size {
    fields[slot] == trimmed(kept_of(runs, slot), field(table, slot))
  }

  if end > 0 { trims_first_fields(runs, table, end - 1) }
}

pub proof fn trims_each_field(runs: [Run], table: [u8]) {
  require is_table(table)

  spec fields = trimmed_fields(runs, table)
  claim trimmed(:part(runs), table) == table_of(fields) and fields.size == count_slots(table)
  claim every slot in 0..fields.size {
    fields[slot] == trimmed(kept_of(runs, slot), field(table, slot))
  }

  trims_first_fields(runs, table, count_slots(table))
}

pub proof fn trims_simply(kept: Kept, value: [u8]) {
  claim if kept is :nothing {
    trimmed(kept, value).size == 0
  } else if kept is :everything or not is_table(value) {
    trimmed(kept, value) == value
  } else {
    trimmed(kept, value).size > 0
  }
}

pub proof fn never_grows(kept: Kept, value: [u8]) {
  decreases value.size
  claim trimmed(kept, value).size <= value.size

  if kept is :part(runs) and is_table(value) {
    fields = trimmed_fields(runs, value)
    trims_each_field(runs, value)
    prove every slot in 0..fields.size { fields[slot].size <= field(value, slot).size } by {
      never_grows(kept_of(runs, slot), field(value, slot))
    }

    joined_is_no_larger(fields, value, used_slots(fields, fields.size))
  }
}

// Trimming a table trims each of its values.
pub proof fn trims_inside(kept: Kept, value: [u8]) {
  claim if kept is not :nothing { is_table(trimmed(kept, value)) == is_table(value) }
  claim every slot in 0..max_size + 1 {
    field(trimmed(kept, value), slot) == trimmed(kept.of_slot(slot), field(value, slot))
  }

  if kept is :part(runs) and is_table(value) {
    never_grows(kept, value)
    trims_each_field(runs, value)
    table_has_fields(trimmed_fields(runs, value))
  }
}
