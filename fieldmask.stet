// Trims nested binary listings down to the fields that a caller asks for.

pub module

import ./src/format { Encoded, Table }
import ./src/hotel
import ./src/path as paths
import ./src/reader
import ./src/shape
import ./src/value
import ./src/writer

pub type Shape = shape.Shape
pub type Fields = shape.Fields
pub type Value = value.Value

pub type BadSchema = shape.BadSchema
pub type BadPath = paths.BadPath
pub type BadValue = writer.BadValue
pub type Damaged = format.Damaged
pub type Damage = format.Damage

// The names and types of a listing's fields. Copies share their memory.
pub type Schema { root: Frozen<Shape> }

// Fields are stored by position, so add new ones only at the end of their record.
pub fn Schema.new(take fields: Fields) -> Schema fails BadSchema {
  root = Shape.record(fields)
  root.check_names()
  Schema { root: Frozen.of(root) }
}

// The schema of a hotel listing, whose fields are in src/hotel.stet.
pub fn Schema.hotel() -> Schema { Schema { root: Frozen.of(Shape.record(hotel.fields)) } }

// Encodes a `:record`, whose fields may come in any order.
pub fn Schema.encode(self, listing: Value) -> List<u8> fails BadValue {
  var output = List<u8>()
  writer.write(@root.value, listing, "", edit output)
  output
}

// Checks all of a listing. Call it once, where listings come in from outside.
pub fn Schema.check(self, listing: [u8]) fails Damaged {
  reader.check(@root.value, Encoded { bytes: listing })
}

// Returns a `:record` of the fields that are present, in the schema's order.
pub fn Schema.decode(self, listing: [u8]) -> Value fails Damaged {
  reader.decode(@root.value, Encoded { bytes: listing })
}

// Decodes one field, such as "rooms.0.name", or returns none if it's absent. It reads only the
// field and the tables that lead to it.
pub fn Schema.get(self, listing: [u8], path: Str) -> Value? fails BadPath | Damaged {
  (slots, field_shape) = paths.locate(@root.value, path)
  var encoded = Encoded { bytes: listing }
  for slot in slots { encoded = try Table.open(encoded).get(slot) }
  reader.decode(field_shape, encoded)
}
