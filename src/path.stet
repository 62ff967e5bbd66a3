// Parses paths such as `rooms.*.rates.0.price`.

part proofs/paths

import ./check { is_valid }
import ./format { Place, Slot, field, is_way_open, max_size, place_of, value_at }
import ./shape { Shape, find_field, is_name, shape_at, spells_name }

// Each case has the path as it was given.
pub type BadPath = malformed(Text) | matches_nothing(Text) | has_wildcard(Text)

BadPath is Shown {
  fn text(self) -> Text {
    match self {
      :malformed(path) => "\"{path}\" isn't a path"
      :matches_nothing(path) => "\"{path}\" matches no field in the schema"
      :has_wildcard(path) => "\"{path}\" has a wildcard, so it isn't the path of one field"
    }
  }
}

// What a path means. The claims of `Schema.mask` are in these terms.

pub spec fn excludes(path: Str) -> Bool { path.starts_with("-") }

// `trim_prefix` is ordinary code, which an importer's proof can't apply to a path of any size.
spec fn words_of(path: Str) -> [[u8]] {
  (if excludes(path) { path.bytes[1..] } else { path.bytes }).parts('.')
}

pub spec fn is_well_formed(path: Str) -> Bool {
  every word in words_of(path) { is_word(word) }
}

spec fn is_word(word: [u8]) -> Bool {
  word == "*" or word == "**" or spells_name(word) or position_in(word) is not none
}

spec fn position_in(word: [u8]) -> Int? {
  if word.size <= 1 << 48 and word.parse_digits(10) is some(position) and position <= max_size {
    position
  } else {
    none
  }
}

// Whether the path matches the place, or a place that holds it.
pub spec fn covers(path: Str, root: Shape, place: Place) -> Bool {
  words_cover(words_of(path), is_deep: false, root, place)
}

// Whether the path covers the place, or one that the schema has inside it.
pub spec fn reaches(path: Str, root: Shape, place: Place) -> Bool {
  any further: Place { covers(path, root, place.then(further)) }
}

// `is_deep` says that `**` came just before the words, so that they may begin at any depth.
spec fn words_cover(words: [[u8]], is_deep: Bool, shape: Shape, place: Place) -> Bool {
  decreases (words.size, place.depth())

  if words.size == 0 { return true }
  if words[0] == "**" { return words_cover(words[1..], true, shape, place) }
  :inside(slot, rest) = place else return false
  inner = shape.of_slot(slot)
  shape.is_table()
    and ((names(words[0], shape, slot) and words_cover(words[1..], false, inner, rest))
      or (is_deep and words_cover(words, true, inner, rest)))
}

spec fn names(word: [u8], table: Shape, slot: Int) -> Bool {
  word == "*"
    or if table is :record(fields) {
      0 <= slot < fields.size and fields[slot].0 == word
    } else {
      position_in(word) == slot
    }
}

// Whether the path names just this place, with a word for each slot and no wildcard.
pub spec fn leads_to(path: Str, root: Shape, place: Place) -> Bool {
  words_lead_to(path.bytes.parts('.'), root, place)
}

spec fn words_lead_to(words: [[u8]], shape: Shape, place: Place) -> Bool {
  :inside(slot, rest) = place else return words.size == 0
  words.size > 0
    and words[0] != "*"
    and shape.is_table()
    and names(words[0], shape, slot)
    and words_lead_to(words[1..], shape.of_slot(slot), rest)
}

pub type Step = name(Str) | position(Slot) | any_one | any_depth

fn parse_step(word: Str) -> Step? {
  claim (result is not none) == is_word(word)
  claim if result is some(step) { step.is_spelled(word) }

  if word == "*" { return :any_one }
  if word == "**" { return :any_depth }
  if is_name(word) { return :name(word) }
  :position(try Slot.of(try word.parse_digits(10)))
}

spec fn Step.is_spelled(self, word: [u8]) -> Bool {
  match self {
    :any_one => word == "*"
    :any_depth => word == "**"
    :name(name) => word == name and spells_name(word) and position_in(word) is none
    :position(slot) =>
      position_in(word) == slot and not spells_name(word) and word != "*" and word != "**"
  }
}

pub spec fn Step.names(self, table: Shape, slot: Int) -> Bool {
  match self {
    :any_one => true
    :any_depth => false
    :name(name) => table is :record(fields) and 0 <= slot < fields.size and fields[slot].0 == name
    :position(position) => table is :list(_) and position == slot
  }
}

// Returns the slots that lead to one field, and its shape.
pub fn locate(root: Shape, path: Str) -> (List<Slot>, read Shape) fails BadPath {
  from root
  proved require root.is_well_named()
  claim succeeds == any place: Place { leads_to(path, root, place) }
  claim if succeeds {
    result.0.size > 0
      and leads_to(path, root, place_of(result.0))
      and result.1 == shape_at(root, place_of(result.0))
  }

  var slots = List<Slot>(), shape: read Shape = root
  for word in path.split('.') {
    invariant shape.is_well_named() and (slots.size > 0 or _rest.remaining().size > 0)
    invariant every rest: Place {
      shape_at(root, place_of(slots).then(rest)) == shape_at(shape, rest)
        and leads_to(path, root, place_of(slots).then(rest))
          == words_lead_to(_rest.remaining(), shape, rest)
    }

    invariant every place: Place {
      not leads_to(path, root, place)
        or any rest: Place { words_lead_to(_rest.remaining(), shape, rest) }
    }

    step = parse_step(word) else fail :malformed(path)
    match step {
      :any_one | :any_depth => fail :has_wildcard(path)
      :name(name) => {
        :record(fields) = shape else fail :matches_nothing(path)
        slot = find_field(fields, name) else fail :matches_nothing(path)
        proof format.goes_into(slots, slot)
        slots.push(slot)
        shape = fields[slot].1
      }
      :position(slot) => {
        :list(item_shape) = shape else fail :matches_nothing(path)
        proof format.goes_into(slots, slot)
        slots.push(slot)
        shape = item_shape
      }
    }
  }

  proof format.stays(place_of(slots))
  (slots, shape)
}

// A step, and whether `**` comes before it, so that it may match at any depth.
pub data Link { step: Step, is_deep: Bool }

// A parsed path. A final `**` has no link, since a field is matched with everything in it.
pub data Pattern { links: List<Link>, is_exclusion: Bool }

pub fn parse(path: Str) -> Pattern fails BadPath {
  claim succeeds == is_well_formed(path)
  claim if succeeds {
    result.is_exclusion == excludes(path) and spell(words_of(path), false, result.links, 0)
  }

  var links = List<Link>(), is_deep = false
  links.reserve(8)
  for word in path.trim_prefix("-").split('.') {
    invariant is_well_formed(path) == every left in _rest.remaining() { is_word(left) }
    invariant every all: List<Link> {
      if links.is_prefix_of(all) and spell(_rest.remaining(), is_deep, all, links.size) {
        spell(words_of(path), false, all, 0)
      }
    }

    step = parse_step(word) else fail :malformed(path)
    if step is not :any_depth { links.push(Link { step, is_deep }) }
    is_deep = step is :any_depth
  }

  Pattern { links, is_exclusion: path.starts_with("-") }
}
