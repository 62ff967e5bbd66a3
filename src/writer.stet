// Encodes a Value.

import ./format { Tag }
import ./shape { Fields, Shape, find_field }
import ./value { Value }

// Each path names the field that's at fault.
pub type BadValue = wrong_type(Text) | unknown_field(Text) | repeated_field(Text) | too_large

BadValue is Shown {
  fn text(self) -> Text {
    match self {
      :wrong_type("") => "a listing has to be a record"
      :wrong_type(path) => "{path} doesn't have the type that the schema gives it"
      :unknown_field(path) => "{path} isn't in the schema"
      :repeated_field(path) => "{path} is given twice"
      :too_large => "a listing has to be smaller than 4 GiB"
    }
  }
}

// A failure's path starts at `value`, and grows on its way up, so that success builds no paths.
pub fn write(shape: Shape, value: Value, edit output: List<u8>) fails BadValue {
  match value {
    :bool(flag) if shape is :bool => output.extend([tag_byte(:bool), u8(Int(flag))])
    :int(number) if shape is :int => {
      output.push(tag_byte(:int))
      output.put_le_i64(number)
    }
    :float(number) if shape is :float => {
      output.push(tag_byte(:float))
      output.put_le64(number.bits())
    }
    :text(text) if shape is :text => {
      output.push(tag_byte(:text))
      output.extend(text)
    }
    :bytes(bytes) if shape is :bytes => {
      output.push(tag_byte(:bytes))
      output.extend(bytes)
    }
    :record(given) if shape is :record(fields) => write_record(fields, given, edit output)
    :list(items) if shape is :list(item_shape) => {
      last = items.find_last_where(item => item is not none)
      write_table((last else -1) + 1, edit output, (slot, edit table) => {
        if items[slot] is some(item) {
          write(item_shape, item, edit table) catch BadValue(bad) { fail bad.inside("{slot}") }
        }
      })
    }
    else => fail :wrong_type("")
  }
}

// Searching for this many fields one by one is quicker than making a map of their names.
const few_fields = 16

inline fn write_record(fields: Fields, given: [(Text, Value)], edit output: List<u8>)
    fails BadValue {
  // Fields usually come in the schema's order. Then each is known, and none has to be searched for.
  var in_order: Size = 0, slot_count: Size = 0
  for slot, (name, _) in fields {
    if given.get(in_order) is some(next) and next.0 == name {
      (in_order, slot_count) = (in_order + 1, slot + 1)
    }
  }

  if in_order == given.size {
    return write_in_order(fields[..slot_count], given, edit output)
  }

  if given.size > few_fields { return write_by_index(fields, given, edit output) }

  for index in in_order..given.size {
    name = given[index].0
    slot = find_field(fields, name) else fail :unknown_field(name)
    if given[..index].any(field => field.0 == name) { fail :repeated_field(name) }
    slot_count = max(slot_count, slot + 1)
  }

  var rest = given
  write_table(slot_count, edit output, (slot, edit table) => {
    (name, field_shape) = fields[slot]
    index = rest.find_where(field => field.0 == name) else return
    write(field_shape, rest[index].1, edit table) catch BadValue(bad) { fail bad.inside(name) }
    if index == 0 { rest = rest[1..] }
  })
}

// `given` has some of these fields, in their order.
inline fn write_in_order(fields: [(Text, Shape)], given: [(Text, Value)], edit output: List<u8>)
    fails BadValue {
  var rest = given
  is_full = given.size == fields.size
  write_table(fields.size, edit output, (slot, edit table) => {
    (name, field_shape) = fields[slot]
    if rest is [next, ..] and (is_full or next.0 == name) {
      write(field_shape, next.1, edit table) catch BadValue(bad) { fail bad.inside(name) }
      rest = rest[1..]
    }
  })
}

fn write_by_index(fields: Fields, given: [(Text, Value)], edit output: List<u8>) fails BadValue {
  indexes = index_by_slot(fields, given)
  write_table(indexes.size, edit output, (slot, edit table) => {
    (name, value) = given[indexes[slot] else return]
    write(fields[slot].1, value, edit table) catch BadValue(bad) { fail bad.inside(name) }
  })
}

// For each slot up to the last that's given, where its field is in `given`.
fn index_by_slot(fields: Fields, given: [(Text, Value)]) -> List<Size?> fails BadValue {
  claim if succeeds { are_indexes(result, fields, given) }

  // `slots` has the names of the slots in `indexes`, so no field of the schema is passed twice.
  var slots = Map<Str, Size>(), indexes = List<Size?>()
  for index, (name, _) in given {
    invariant every _, known in slots { known < indexes.size }

    first = indexes.size
    slot = slots.get(name) else find_field_from(fields, first, name) else fail :unknown_field(name)
    for passed in first..slot + 1 {
      invariant indexes.size == passed
        and are_indexes(indexes, fields, given)
        and slots.size <= indexes.size

      slots[fields[passed].0] = passed
      indexes.push(none)
    }

    if indexes[slot] is not none { fail :repeated_field(name) }
    indexes[slot] = index
  }

  indexes
}

inline fn find_field_from(fields: Fields, first: Size, name: Str) -> Size? {
  proved require first <= fields.size

  first + (try fields[first..].find_where(field => field.0 == name))
}

spec fn are_indexes(indexes: [Size?], fields: Fields, given: [(Text, Value)]) -> Bool {
  indexes.size <= fields.size and every index in indexes {
    if index is some(at) { at < given.size }
  }
}

inline fn write_table(
  slot_count: Size,
  edit output: List<u8>,
  write_slot: fn(Size, edit List<u8>) fails BadValue,
) fails BadValue {
  if slot_count > format.max_size { fail :too_large }

  start = output.size
  output.push(tag_byte(:table))
  output.grow_to(start + format.header_size(slot_count), 0)
  for slot in 0..=slot_count {
    offset = u32.of(output.size - start) else fail :too_large
    output.store_le32(start + format.offset_position(slot), offset)
    if slot < slot_count { write_slot(slot, edit output) }
  }
}

fn tag_byte(tag: Tag) -> u8 { u8(Int(tag)) }

// The same failure, as seen from the table whose slot is `step`.
fn BadValue.inside(self, step: Str) -> BadValue {
  match self {
    :wrong_type("") => :wrong_type(step)
    :wrong_type(path) => :wrong_type("{step}.{path}")
    :unknown_field(path) => :unknown_field("{step}.{path}")
    :repeated_field(path) => :repeated_field("{step}.{path}")
    :too_large => :too_large
  }
}
