// Encodes a Value.

import ../../src/format { Tag }
import ../../src/shape { Shape, find_field }
import ../../src/value { Value }
import ../../src/writer { BadValue }

pub fn write(shape: Shape, value: Value, path: Str, edit output: List<u8>) fails BadValue {
  match value {
    :bool(flag) if shape is :bool => output.extend([tag_byte(:bool), u8(Int(flag))])
    :int(number) if shape is :int => {
      output.push(tag_byte(:int))
      output.put_le_i64(number)
    }
    :float(number) if shape is :float => {
      output.push(tag_byte(:float))
      output.put_le64(number.bits())
    }
    :text(text) if shape is :text => {
      output.push(tag_byte(:text))
      output.extend(text)
    }
    :bytes(bytes) if shape is :bytes => {
      output.push(tag_byte(:bytes))
      output.extend(bytes)
    }
    :record(given) if shape is :record(fields) => {
      for index, (name, _) in given {
        if find_field(fields, name) is none { fail :unknown_field(join(path, name)) }
        if given[..index].any(field => field.0 == name) { fail :repeated_field(join(path, name)) }
      }

      last = fields.find_last_where(((name, _)) => given.any(field => field.0 == name))
      write_table((last else -1) + 1, edit output, (slot, edit table) => {
        (name, field_shape) = fields[slot]
        (_, field) = given.first_where(field => field.0 == name) else return
        write(field_shape, field, join(path, name), edit table)
      })
    }
    :list(items) if shape is :list(item_shape) => {
      last = items.find_last_where(item => item is not none)
      write_table((last else -1) + 1, edit output, (slot, edit table) => {
        if items[slot] is some(item) { write(item_shape, item, join(path, "{slot}"), edit table) }
      })
    }
    else => fail :wrong_type(path)
  }
}

inline fn write_table(
  slot_count: Size,
  edit output: List<u8>,
  write_slot: fn(Size, edit List<u8>) fails BadValue,
) fails BadValue {
  if slot_count > format.max_size { fail :too_large }

  start = output.size
  output.push(tag_byte(:table))
  output.grow_to(start + format.header_size(slot_count), 0)
  for slot in 0..=slot_count {
    offset = u32.of(output.size - start) else fail :too_large
    output.store_le32(start + format.offset_position(slot), offset)
    if slot < slot_count { write_slot(slot, edit output) }
  }
}

fn tag_byte(tag: Tag) -> u8 { u8(Int(tag)) }

fn join(path: Str, name: Str) -> Text {
  if path.is_empty() { name } else { "{path}.{name}" }
}
