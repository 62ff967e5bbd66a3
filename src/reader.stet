// Decodes encoded values. The recursion follows the schema, so no listing can make it
// deeper than that.

part proofs/reading

import ./check { is_valid }
import ./format { Damaged, Encoded, Table, Tag, count_slots, field }
import ./shape { Fields, Shape }
import ./value { Value }

pub fn decode(shape: Shape, encoded: Encoded) -> Value fails Damaged {
  claim succeeds == is_valid(shape, encoded.bytes)
  claim if succeeds { reads_as(shape, encoded.bytes, result) }

  match shape {
    :bool => :bool(read_bool(encoded))
    :int => :int(Int.wrap(read_word(encoded, :int)))
    :float => :float(F64.from_bits(read_word(encoded, :float)))
    :text => :text(read_text(encoded))
    :bytes => :bytes(contents(encoded, :bytes))
    :record(fields) => {
      record = open_record(fields, encoded)
      var present = List<(Text, Value)>()
      for slot in 0..record.slot_count {
        invariant fields_read_as(fields, encoded.bytes, slot, present)
        invariant every done in 0..slot {
          field(encoded.bytes, done).size == 0
            or is_valid(fields[done].1, field(encoded.bytes, done))
        }

        spec before = present
        (name, field_shape) = fields[slot]
        if record.get(slot) is some(found) { present.push((name, decode(field_shape, found))) }
        prove identical(present[..before.size], before)
      }

      :record(present)
    }
    :list(item_shape) => {
      list = Table.open(encoded)
      :list(
        List.filled_by(
          list.slot_count,
          slot => list.get(slot).map(item => decode(item_shape, item)),
        )
      )
    }
  }
}

// Whether these valid bytes stand for the value. Where they are in a listing doesn't matter.
pub spec fn reads_as(shape: Shape, bytes: [u8], value: Value) -> Bool {
  decreases (bytes.size, 1, 0)

  if bytes.size == 0 { return false }
  match shape {
    :bool => value is :bool(flag) and bytes.size == 2 and flag == (bytes[1] == 1)
    :int =>
      value is :int(number) and bytes.size == 9 and number == Int.wrap(bytes[1..].load_le64(0))
    :float => value is :float(number)
      and bytes.size == 9
      and identical(number, F64.from_bits(bytes[1..].load_le64(0)))
    :text => value is :text(text) and text == bytes[1..]
    :bytes => value is :bytes(contents) and contents == bytes[1..]
    :record(fields) =>
      value is :record(present) and fields_read_as(fields, bytes, count_slots(bytes), present)
    :list(item_shape) => value is :list(items)
      and items.size == count_slots(bytes)
      and every slot in 0..items.size {
        if items[slot] is some(item) {
          reads_as(item_shape, field(bytes, slot), item)
        } else {
          field(bytes, slot).size == 0
        }
      }
  }
}

// The same, for the fields that are present in a record's first `end` slots.
spec fn fields_read_as(fields: Fields, table: [u8], end: Int, present: [(Text, Value)]) -> Bool {
  decreases (table.size, 0, max(end, 0))

  if not (0 < end <= fields.size) { return end == 0 and present.size == 0 }
  if field(table, end - 1).size == 0 { return fields_read_as(fields, table, end - 1, present) }
  last = present.size - 1
  last >= 0
    and present[last].0 == fields[end - 1].0
    and reads_as(fields[end - 1].1, field(table, end - 1), present[last].1)
    and fields_read_as(fields, table, end - 1, present[..last])
}

fn open_record(fields: Fields, encoded: Encoded) -> Table fails Damaged {
  from encoded

  record = Table.open(encoded)
  if record.slot_count > fields.size { fail encoded.damaged(:unknown_field) }
  record
}

fn contents(encoded: Encoded, tag: Tag) -> [u8] fails Damaged {
  if not encoded.has_tag(tag) { fail encoded.damaged(:wrong_type) }
  encoded.bytes[1..]
}

fn read_bool(encoded: Encoded) -> Bool fails Damaged {
  match contents(encoded, :bool) {
    [0] => false
    [1] => true
    else => fail encoded.damaged(:bad_contents)
  }
}

fn read_word(encoded: Encoded, tag: Tag) -> u64 fails Damaged {
  word = contents(encoded, tag)
  if word.size != 8 { fail encoded.damaged(:bad_contents) }
  word.load_le64(0)
}

fn read_text(encoded: Encoded) -> Str fails Damaged {
  contents(encoded, :text).utf8() else fail encoded.damaged(:bad_contents)
}
