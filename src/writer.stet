// Encodes a Value.

import ./format { Tag }
import ./shape { Fields, Shape, find_field }
import ./value { Value }

// Each path names the field that's at fault.
pub type BadValue = wrong_type(Text) | unknown_field(Text) | repeated_field(Text) | too_large

BadValue is Shown {
  fn text(self) -> Text {
    match self {
      :wrong_type("") => "a listing has to be a record"
      :wrong_type(path) => "{path} doesn't have the type that the schema gives it"
      :unknown_field(path) => "{path} isn't in the schema"
      :repeated_field(path) => "{path} is given twice"
      :too_large => "a listing has to be smaller than 4 GiB"
    }
  }
}

// A failure's path starts at `value`, and grows on its way up, so that success builds no paths.
pub fn write(shape: Shape, value: Value, edit output: List<u8>) fails BadValue {
  match value {
    :bool(flag) if shape is :bool => output.extend([tag_byte(:bool), u8(Int(flag))])
    :int(number) if shape is :int => {
      output.push(tag_byte(:int))
      output.put_le_i64(number)
    }
    :float(number) if shape is :float => {
      output.push(tag_byte(:float))
      output.put_le64(number.bits())
    }
    :text(text) if shape is :text => {
      output.push(tag_byte(:text))
      output.extend(text)
    }
    :bytes(bytes) if shape is :bytes => {
      output.push(tag_byte(:bytes))
      output.extend(bytes)
    }
    :record(given) if shape is :record(fields) => write_record(fields, given, edit output)
    :list(items) if shape is :list(item_shape) => {
      last = items.find_last_where(item => item is not none)
      write_table((last else -1) + 1, edit output, (slot, edit table) => {
        if items[slot] is some(item) {
          write(item_shape, item, edit table) catch BadValue(bad) { fail bad.inside("{slot}") }
        }
      })
    }
    else => fail :wrong_type("")
  }
}

// Searching for this many fields one by one is quicker than allocating an index of them.
const few_fields = 16

// The three routes give the same bytes and the same failures, and differ only in speed.
inline fn write_record(fields: Fields, given: [(Text, Value)], edit output: List<u8>)
    fails BadValue {
  placed = place_in_order(fields, given)
  if placed.count == given.size {
    write_in_order(fields[..placed.slot_count], given, edit output)
  } else if given.size <= few_fields {
    write_by_search(fields, given, placed, edit output)
  } else {
    write_by_index(fields, given, edit output)
  }
}

// The first `count` of the given fields each have a slot of their own, below `slot_count`.
data Placed { count: Size = 0, slot_count: Size = 0 }

// Places the given fields for as long as they come in the schema's order, as they usually all do.
inline fn place_in_order(fields: Fields, given: [(Text, Value)]) -> Placed {
  var placed = Placed {}
  for slot, (name, _) in fields {
    if given.get(placed.count) is some(next) and next.0 == name {
      placed = Placed { count: placed.count + 1, slot_count: slot + 1 }
    }
  }

  placed
}

// A given field's slot, and whether an earlier one has it too.
data Found { slot: Size, is_taken: Bool }

// Places the other given fields, and returns how many slots the record needs. This fails for the
// first that's unknown or repeated, so those are reported before any fault in a field's value.
inline fn place_others(
  given: [(Text, Value)],
  placed: Placed,
  find: fn(Size, Str) -> Found?,
) -> Size fails BadValue {
  var slot_count = placed.slot_count
  for index in placed.count..given.size {
    name = given[index].0
    found = find(index, name) else fail :unknown_field(name)
    if found.is_taken { fail :repeated_field(name) }
    slot_count = max(slot_count, found.slot + 1)
  }

  slot_count
}

// `given` has some of these fields, in their order.
inline fn write_in_order(fields: [(Text, Shape)], given: [(Text, Value)], edit output: List<u8>)
    fails BadValue {
  var rest = given

  // If it has them all, the next is always this slot's, so no name has to be compared again.
  has_every_field = given.size == fields.size
  write_table(fields.size, edit output, (slot, edit table) => {
    field = fields[slot]
    if rest is [next, ..] and (has_every_field or next.0 == field.0) {
      write_field(field, next.1, edit table)
      rest = rest[1..]
    }
  })
}

inline fn write_by_search(
  fields: Fields,
  given: [(Text, Value)],
  placed: Placed,
  edit output: List<u8>,
) fails BadValue {
  slot_count = place_others(given, placed, (index, name) => {
    Found {
      slot: try find_field(fields, name),
      is_taken: find_field(given[..index], name) is not none,
    }
  })

  var rest = given
  write_table(slot_count, edit output, (slot, edit table) => {
    field = fields[slot]
    index = find_field(rest, field.0) else return
    write_field(field, rest[index].1, edit table)
    if index == 0 { rest = rest[1..] }
  })
}

fn write_by_index(fields: Fields, given: [(Text, Value)], edit output: List<u8>) fails BadValue {
  indexes = index_by_slot(fields, given)
  write_table(indexes.size, edit output, (slot, edit table) => {
    if indexes[slot] is some(index) { write_field(fields[slot], given[index].1, edit table) }
  })
}

// For each slot up to the last that's given, where its field is in `given`.
fn index_by_slot(fields: Fields, given: [(Text, Value)]) -> List<Size?> fails BadValue {
  claim if succeeds { are_indexes(result, fields, given) }

  // `slots` has the names of the slots in `indexes`, so no field of the schema is passed twice.
  var indexes = List<Size?>(), slots = Map<Str, Size>()
  _ = place_others(given, Placed {}, (index, name) => {
    invariant every _, known in slots { known < indexes.size }

    first = indexes.size
    slot = slots.get(name) else (first + (try find_field(fields[first..], name)))
    for passed in first..slot + 1 {
      invariant indexes.size == passed
        and are_indexes(indexes, fields, given)
        and slots.size <= indexes.size

      slots[fields[passed].0] = passed
      indexes.push(none)
    }

    Found { slot, is_taken: replace(edit indexes[slot], index) is not none }
  })

  indexes
}

spec fn are_indexes(indexes: [Size?], fields: Fields, given: [(Text, Value)]) -> Bool {
  indexes.size <= fields.size and every index in indexes {
    if index is some(at) { at < given.size }
  }
}

inline fn write_field(field: (Text, Shape), value: Value, edit output: List<u8>) fails BadValue {
  write(field.1, value, edit output) catch BadValue(bad) { fail bad.inside(field.0) }
}

inline fn write_table(
  slot_count: Size,
  edit output: List<u8>,
  write_slot: fn(Size, edit List<u8>) fails BadValue,
) fails BadValue {
  if slot_count > format.max_size { fail :too_large }

  start = output.size
  output.push(tag_byte(:table))
  output.grow_to(start + format.header_size(slot_count), 0)
  for slot in 0..=slot_count {
    offset = u32.of(output.size - start) else fail :too_large
    output.store_le32(start + format.offset_position(slot), offset)
    if slot < slot_count { write_slot(slot, edit output) }
  }
}

fn tag_byte(tag: Tag) -> u8 { u8(Int(tag)) }

// The same failure, as seen from the table whose slot is `step`.
fn BadValue.inside(self, step: Str) -> BadValue {
  match self {
    :wrong_type("") => :wrong_type(step)
    :wrong_type(path) => :wrong_type("{step}.{path}")
    :unknown_field(path) => :unknown_field("{step}.{path}")
    :repeated_field(path) => :repeated_field("{step}.{path}")
    :too_large => :too_large
  }
}
