// Encodes a Value.

import ./format { Tag }
import ./shape { Fields, Shape, find_field }
import ./value { Value }

// Each path names the field that's at fault.
pub type BadValue = wrong_type(Text) | unknown_field(Text) | repeated_field(Text) | too_large

BadValue is Shown {
  fn text(self) -> Text {
    match self {
      :wrong_type("") => "a listing has to be a record"
      :wrong_type(path) => "{path} doesn't have the type that the schema gives it"
      :unknown_field(path) => "{path} isn't in the schema"
      :repeated_field(path) => "{path} is given twice"
      :too_large => "a listing has to be smaller than 4 GiB"
    }
  }
}

// A failure's path starts at `value`, and grows on its way up, so that success builds no paths.
pub fn write(shape: Shape, value: Value, edit output: List<u8>) fails BadValue {
  match value {
    :bool(flag) if shape is :bool => output.extend([tag_byte(:bool), u8(Int(flag))])
    :int(number) if shape is :int => {
      output.push(tag_byte(:int))
      output.put_le_i64(number)
    }
    :float(number) if shape is :float => {
      output.push(tag_byte(:float))
      output.put_le64(number.bits())
    }
    :text(text) if shape is :text => {
      output.push(tag_byte(:text))
      output.extend(text)
    }
    :bytes(bytes) if shape is :bytes => {
      output.push(tag_byte(:bytes))
      output.extend(bytes)
    }
    :record(given) if shape is :record(fields) => write_record(fields, given, edit output)
    :list(items) if shape is :list(item_shape) => {
      last = items.find_last_where(item => item is not none)
      write_table((last else -1) + 1, edit output, (slot, edit table) => {
        if items[slot] is some(item) {
          write(item_shape, item, edit table) catch BadValue(bad) { fail bad.inside("{slot}") }
        }
      })
    }
    else => fail :wrong_type("")
  }
}

inline fn write_record(fields: Fields, given: [(Text, Value)], edit output: List<u8>)
    fails BadValue {
  // Fields usually come in the schema's order. Then each is known, and none has to be searched for.
  var in_order: Size = 0, slot_count: Size = 0
  for slot, (name, _) in fields {
    if given.get(in_order) is some(next) and next.0 == name {
      (in_order, slot_count) = (in_order + 1, slot + 1)
    }
  }

  for index in in_order..given.size {
    name = given[index].0
    slot = find_field(fields, name) else fail :unknown_field(name)
    if given[..index].any(field => field.0 == name) { fail :repeated_field(name) }
    slot_count = max(slot_count, slot + 1)
  }

  var rest = given
  write_table(slot_count, edit output, (slot, edit table) => {
    (name, field_shape) = fields[slot]
    index = rest.find_where(field => field.0 == name) else return
    write(field_shape, rest[index].1, edit table) catch BadValue(bad) { fail bad.inside(name) }
    if index == 0 { rest = rest[1..] }
  })
}

inline fn write_table(
  slot_count: Size,
  edit output: List<u8>,
  write_slot: fn(Size, edit List<u8>) fails BadValue,
) fails BadValue {
  if slot_count > format.max_size { fail :too_large }

  start = output.size
  output.push(tag_byte(:table))
  output.grow_to(start + format.header_size(slot_count), 0)
  for slot in 0..=slot_count {
    offset = u32.of(output.size - start) else fail :too_large
    output.store_le32(start + format.offset_position(slot), offset)
    if slot < slot_count { write_slot(slot, edit output) }
  }
}

fn tag_byte(tag: Tag) -> u8 { u8(Int(tag)) }

// The same failure, as seen from the table whose slot is `step`.
fn BadValue.inside(self, step: Str) -> BadValue {
  match self {
    :wrong_type("") => :wrong_type(step)
    :wrong_type(path) => :wrong_type("{step}.{path}")
    :unknown_field(path) => :unknown_field("{step}.{path}")
    :repeated_field(path) => :repeated_field("{step}.{path}")
    :too_large => :too_large
  }
}
