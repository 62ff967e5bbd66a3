// A listing, or part of one, as a tree in memory.

pub type Value =
  | bool(Bool)
  | int(Int)
  | float(F64)
  | text(Text)
  | bytes(List<u8>)
  | record(List<(Text, Value)>)
  | list(List<Value?>)  // An item that was trimmed away is none, so the later ones don't move.

// This is for people to read, and isn't a format.
Value is Shown {
  fn text(self) -> Text {
    match self {
      :bool(flag) => "{flag}"
      :int(number) => "{number}"
      :float(number) => "{number}"
      :text(text) => "\"{text}\""
      :bytes(bytes) => "<{bytes.size.with_noun("byte", "bytes")}>"
      :record(fields) => "\{{fields.map(((name, field)) => "{name}: {field}").join(", ")}}"
      :list(items) => "[{items.map(item => item?.text() else "_").join(", ")}]"
    }
  }
}
