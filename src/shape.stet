// What a listing may hold. The bytes have no field names, so a field is known by its position in
// its record. Any field may be absent.

import ./format { Place, max_size }

pub type Shape = bool | int | float | text | bytes | record(Fields) | list(Shape)
pub type Fields = List<(Text, Shape)>

pub type BadSchema = bad_name(Text) | repeated_name(Text)

BadSchema is Shown {
  fn text(self) -> Text {
    match self {
      :bad_name(name) => "\"{name}\" can't be the name of a field"
      :repeated_name(name) => "a record has two fields named {name}"
    }
  }
}

// A name can't be mistaken for anything else in a path, such as a position or a wildcard.
pub fn is_name(word: Str) -> Bool {
  claim result == spells_name(word)

  first = word.get(0) else return false
  not first.is_digit() and word.bytes.all(c => c.is_letter() or c.is_digit() or c == '_')
}

pub spec fn spells_name(word: [u8]) -> Bool {
  word.size > 0
    and not word[0].is_digit()
    and every c in word { c.is_letter() or c.is_digit() or c == '_' }
}

// The fields may be a schema's or a value's.
pub fn find_field<T>(fields: [(Text, T)], name: Str) -> Size? {
  claim if result is some(slot) { slot < fields.size and fields[slot].0 == name }
  claim every slot in 0..(result else fields.size) { fields[slot].0 != name }

  fields.find_where(((candidate, _)) => candidate == name)
}

// Checks that each field can be named by a path.
pub fn Shape.check_names(self) fails BadSchema {
  claim succeeds == @is_well_named()

  match self {
    :record(fields) => {
      var names = Set<Str>()
      for slot, (name, shape) in fields {
        invariant names.size == slot and every other: Str {
          names.has(other) == any earlier in 0..slot { fields[earlier].0 == other }
        }

        if not is_name(name) or slot >= max_size { fail :bad_name(name) }
        if not names.add(name) { fail :repeated_name(name) }
        shape.check_names()
      }
    }
    :list(item) => item.check_names()
    :bool | :int | :float | :text | :bytes => {}
  }
}

// Whether each field has a slot, and a name of its own.
pub spec fn Shape.is_well_named(self) -> Bool {
  match self {
    :record(fields) => fields.size <= max_size and every slot in 0..fields.size {
      spells_name(fields[slot].0)
        and fields[slot].1.is_well_named()
        and every earlier in 0..slot { fields[earlier].0 != fields[slot].0 }
    }
    :list(item) => item.is_well_named()
    :bool | :int | :float | :text | :bytes => true
  }
}

pub spec fn Shape.is_table(self) -> Bool { self is :record(_) | :list(_) }

// Nothing is known of what's in a field from a later version of the schema, so it counts as bytes.
pub spec fn Shape.of_slot(self, slot: Int) -> Shape {
  match self {
    :record(fields) if 0 <= slot < fields.size => fields[slot].1
    :list(item) => item
    else => :bytes
  }
}

// The shape of the value in a slot, if the schema has one there.
pub inline fn Shape.inside(self, slot: Size) -> read Shape? {
  claim (result is not none)
    == if self is :record(fields) { slot < fields.size } else { self is :list(_) }
  claim if result is some(inner) { inner == @of_slot(slot) }

  match self {
    :record(fields) if slot < fields.size => fields[slot].1
    :list(item) => item
    else => none
  }
}

pub spec fn shape_at(shape: Shape, place: Place) -> Shape {
  if place is :inside(slot, rest) { shape_at(shape.of_slot(slot), rest) } else { shape }
}

// Whether the place is a field that the schema doesn't have, or is inside one.
pub spec fn is_unknown(shape: Shape, place: Place) -> Bool {
  :inside(slot, rest) = place else return false
  (shape is :record(fields) and slot >= fields.size) or is_unknown(shape.of_slot(slot), rest)
}

// This gets smaller on the way down a schema, which shows that a recursion ends.
pub spec fn count_tables(shape: Shape) -> Int {
  claim result >= 0

  match shape {
    :record(fields) => 1 + fields.sum(field => count_tables(field.1))
    :list(item) => 1 + count_tables(item)
    :bool | :int | :float | :text | :bytes => 0
  }
}

pub proof fn slots_are_smaller(shape: Shape) {
  claim if shape is :record(fields) {
    every slot in 0..fields.size { count_tables(fields[slot].1) < count_tables(shape) }
  }
}
