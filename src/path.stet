// Parses paths such as `rooms.*.rates.0.price`.

import ./format { Slot }
import ./shape { Shape, find_field, is_name }

// Each case has the path as it was given.
pub type BadPath = malformed(Text) | matches_nothing(Text) | has_wildcard(Text)

BadPath is Shown {
  fn text(self) -> Text {
    match self {
      :malformed(path) => "\"{path}\" isn't a path"
      :matches_nothing(path) => "\"{path}\" matches no field in the schema"
      :has_wildcard(path) => "\"{path}\" has a wildcard, so it isn't the path of one field"
    }
  }
}

pub type Step = name(Str) | position(Slot) | any_one | any_depth

fn parse_step(word: Str) -> Step? {
  if word == "*" { return :any_one }
  if word == "**" { return :any_depth }
  if is_name(word) { return :name(word) }
  :position(try Slot.of(try word.parse_digits(10)))
}

// Returns the slots that lead to one field, and its shape.
pub fn locate(root: Shape, path: Str) -> (List<Size>, read Shape) fails BadPath {
  from root

  var slots = List<Size>(), shape: read Shape = root
  for word in path.split('.') {
    step = parse_step(word) else fail :malformed(path)
    match step {
      :any_one | :any_depth => fail :has_wildcard(path)
      :name(name) => {
        :record(fields) = shape else fail :matches_nothing(path)
        slot = find_field(fields, name) else fail :matches_nothing(path)
        slots.push(slot)
        shape = fields[slot].1
      }
      :position(slot) => {
        :list(item_shape) = shape else fail :matches_nothing(path)
        slots.push(slot)
        shape = item_shape
      }
    }
  }

  (slots, shape)
}

// A step, and whether `**` comes before it, so that it may match at any depth.
pub data Link { step: Step, is_deep: Bool }

// A parsed path. A final `**` has no link, since a field is matched with everything in it.
pub data Pattern { links: List<Link>, is_exclusion: Bool }

pub fn parse(path: Str) -> Pattern fails BadPath {
  var links = List<Link>(), is_deep = false
  for word in path.trim_prefix("-").split('.') {
    step = parse_step(word) else fail :malformed(path)
    if step is not :any_depth { links.push(Link { step, is_deep }) }
    is_deep = step is :any_depth
  }

  Pattern { links, is_exclusion: path.starts_with("-") }
}
