// Decodes encoded values. The recursion follows the schema, so no listing can make it
// deeper than that.

import ./format { Damaged, Encoded, Table, Tag }
import ./shape { Fields, Shape }
import ./value { Value }

pub fn decode(shape: Shape, encoded: Encoded) -> Value fails Damaged {
  match shape {
    :bool => :bool(read_bool(encoded))
    :int => :int(Int.wrap(read_word(encoded, :int)))
    :float => :float(F64.from_bits(read_word(encoded, :float)))
    :text => :text(read_text(encoded))
    :bytes => :bytes(contents(encoded, :bytes))
    :record(fields) => {
      record = open_record(fields, encoded)
      var present = List<(Text, Value)>()
      for slot in 0..record.slot_count {
        (name, field_shape) = fields[slot]
        if record.get(slot) is some(field) { present.push((name, decode(field_shape, field))) }
      }

      :record(present)
    }
    :list(item_shape) => {
      list = Table.open(encoded)
      :list(
        List.filled_by(
          list.slot_count,
          slot => list.get(slot).map(item => decode(item_shape, item)),
        )
      )
    }
  }
}

fn open_record(fields: Fields, encoded: Encoded) -> Table fails Damaged {
  from encoded

  record = Table.open(encoded)
  if record.slot_count > fields.size { fail encoded.damaged(:unknown_field) }
  record
}

fn contents(encoded: Encoded, tag: Tag) -> [u8] fails Damaged {
  if not encoded.has_tag(tag) { fail encoded.damaged(:wrong_type) }
  encoded.bytes[1..]
}

fn read_bool(encoded: Encoded) -> Bool fails Damaged {
  match contents(encoded, :bool) {
    [0] => false
    [1] => true
    else => fail encoded.damaged(:bad_contents)
  }
}

fn read_word(encoded: Encoded, tag: Tag) -> u64 fails Damaged {
  word = contents(encoded, tag)
  if word.size != 8 { fail encoded.damaged(:bad_contents) }
  word.load_le64(0)
}

fn read_text(encoded: Encoded) -> Str fails Damaged {
  contents(encoded, :text).utf8() else fail encoded.damaged(:bad_contents)
}
