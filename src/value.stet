// A listing, or part of one, as a tree in memory.

pub type Value =
  | bool(Bool)
  | int(Int)
  | float(F64)
  | text(Text)
  | bytes(List<u8>)
  | record(List<(Text, Value)>)
  | list(List<Value?>)  // An item that was trimmed away is none, so the later ones don't move.
