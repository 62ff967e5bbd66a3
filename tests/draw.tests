// Random schemas, values, paths and damage.

import fieldmask { Fields, Shape, Value }
import random { Rng }

// In a small schema there are only three names and three positions, so the paths overlap often. A
// wide one has tables on both sides of the sizes at which the tuned code changes its route, which
// are 8, 16 and 32 slots.
pub table Scale | depth: Int | most_fields: Int | most_items: Int | last_position: Int
    | rounds: Int {
  small | 3 | 3  | 4  | 2  | 10
  wide  | 2 | 37 | 40 | 40 | 1
}

// A number from 0 to `most`. If that's large, it's usually much less, so that listings stay small.
fn up_to(edit rng: Rng, most: Int) -> Int {
  rng.below(1 + if most > 8 and rng.below(3) > 0 { most / 6 } else { most })
}

fn field_name(number: Int) -> Text {
  if number < 3 { ["a", "b", "c"][number] } else { "f{number}" }
}

// The names are usually shuffled, so that a name has different slots in different records.
pub fn random_fields(edit rng: Rng, scale: Scale, depth: Int) -> Fields {
  count = 1 + up_to(edit rng, scale.most_fields - 1)
  var names = List.filled_by(max(count, 3), field_name)
  rng.shuffle(edit names)
  if scale is :wide and rng.below(3) == 0 { names = List.filled_by(count, slot => "f{slot}") }
  names[..count].map(name => (name, random_shape(edit rng, scale, depth)))
}

pub fn random_shape(edit rng: Rng, scale: Scale, depth: Int) -> Shape {
  scalars = [Shape.int, :text, :text, :bytes, :float, :bool]
  if depth == 0 or rng.chance(if scale is :small { 0.3 } else { 0.5 }) {
    return scalars[rng.below(scalars.size)]
  }

  if rng.below(5) < 2 {
    :list(random_shape(edit rng, scale, depth - 1))
  } else {
    :record(random_fields(edit rng, scale, depth - 1))
  }
}

// With a `label`, the value can be traced: it decodes to itself, and its texts and bytes spell out
// their places, so that they can be searched for in a result. So can a number, by its random bits.
// Without one, texts and bytes may be empty, and a list may end in absent items.
pub fn random_value(edit rng: Rng, scale: Scale, shape: Shape, label: Text?) -> Value {
  absence = rng.choice([0.0, 0.1, 0.1, 0.2, 0.7]) else never
  mark = label.map(place => "<{place}>") else ""
  match shape {
    :bool => :bool(rng.chance(0.5))
    :int => :int(Int.wrap(rng.next()))
    :float => :float(rng.float())
    :text => :text(mark + random_text(edit rng))
    :bytes => :bytes(concat([mark, rng.bytes(up_to(edit rng, 300))]))
    :record(fields) => :record(fields.filter_map(((name, inner)) => {
      if rng.chance(absence) { return none }
      (name, random_value(edit rng, scale, inner, label.map(place => "{place}.{name}")))
    }))
    :list(item) => {
      count = up_to(edit rng, scale.most_items)
      :list(List.filled_by(count, position => {
        if (label is none or position + 1 < count) and rng.chance(absence) { return none }
        some(random_value(edit rng, scale, item, label.map(place => "{place}.{position}")))
      }))
    }
  }
}

// Half of the texts are ASCII, for which `check` has its own route.
fn random_text(edit rng: Rng) -> Text {
  alphabet =
    rng.choice(["x", "x", "ab cd", "ab cd", "é", "ab cdé", "ab cdé€", "ab cdé€😀"]) else never
  letters = alphabet.char_list()
  List.filled_by(up_to(edit rng, 100), _ => "{letters[rng.below(letters.size)]}").join("")
}

// Walks down the schema, so that the path always matches something.
pub fn random_path(edit rng: Rng, scale: Scale, root: Shape) -> Text {
  var words = List<Text>(), shape: read Shape = root
  while words.is_empty() or rng.below(6) > 0 {
    if shape is :record(fields) {
      slot = rng.below(fields.size)
      words.push(if rng.chance(0.2) { "*" } else { fields[slot].0 })
      shape = fields[slot].1
    } else if shape is :list(item) {
      words.push(if rng.chance(0.4) { "*" } else { "{up_to(edit rng, scale.last_position)}" })
      shape = item
    } else {
      break
    }

    if rng.below(12) == 0 { words[words.size - 1] = "**" }
  }

  words.join(".")
}

// Half of the time the byte is at or just before a zero, as most offsets are.
pub fn with_changed_byte(edit rng: Rng, listing: [u8]) -> List<u8> {
  var damaged = listing.list(), at = rng.below(listing.size)
  if rng.chance(0.5) {
    at = max(0, at + (damaged[at..].find(0) else 0) - rng.below(2))
  }

  damaged[at] =
    u8.wrap(if rng.chance(0.7) { damaged[at] + rng.between(-4, 4) } else { rng.below(256) })
  damaged
}

// Changes a byte or two, and now and then cuts the listing short.
pub fn with_damage(edit rng: Rng, listing: [u8]) -> List<u8> {
  var damaged = with_changed_byte(edit rng, listing)
  if rng.below(3) == 0 { damaged = with_changed_byte(edit rng, damaged) }
  if rng.below(20) == 0 { damaged.truncate(rng.below(damaged.size)) }
  damaged
}
