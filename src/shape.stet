// What a listing may hold. The bytes have no field names, so a field is known by its position in
// its record. Any field may be absent.

pub type Shape = bool | int | float | text | bytes | record(Fields) | list(Shape)
pub type Fields = List<(Text, Shape)>

pub type BadSchema = bad_name(Text) | repeated_name(Text)

BadSchema is Shown {
  fn text(self) -> Text {
    match self {
      :bad_name(name) => "\"{name}\" can't be the name of a field"
      :repeated_name(name) => "a record has two fields named {name}"
    }
  }
}

// A name can't be mistaken for anything else in a path, such as a position or a wildcard.
pub fn is_name(word: Str) -> Bool {
  first = word.get(0) else return false
  not first.is_digit() and word.bytes.all(c => c.is_letter() or c.is_digit() or c == '_')
}

pub fn find_field(fields: Fields, name: Str) -> Size? {
  fields.find_where(((candidate, _)) => candidate == name)
}

// Checks that each field can be named by a path.
pub fn Shape.check_names(self) fails BadSchema {
  match self {
    :record(fields) => {
      for slot, (name, shape) in fields {
        if not is_name(name) { fail :bad_name(name) }
        if find_field(fields, name) != slot { fail :repeated_name(name) }
        shape.check_names()
      }
    }
    :list(item) => item.check_names()
    :bool | :int | :float | :text | :bytes => {}
  }
}
