// The rules in NOTES.md, on random schemas, listings and paths. With only three names and three
// positions, the paths overlap often.

import fieldmask { Fields, Mask, Schema, Shape, Value }
import random { Rng }
import ./plain { Rule }

const names: List<Text> = ["a", "b", "c"]
const rounds = 10

fn random_fields(edit rng: Rng, depth: Int) -> Fields {
  var order = copy names
  rng.shuffle(edit order)
  order[..1 + rng.below(3)].map(name => (name, random_shape(edit rng, depth)))
}

fn random_shape(edit rng: Rng, depth: Int) -> Shape {
  match rng.below(if depth > 0 { 7 } else { 2 }) {
    0 => :int
    1 => :text
    2..=3 => :list(random_shape(edit rng, depth - 1))
    else => :record(random_fields(edit rng, depth - 1))
  }
}

// Each text spells out its own place, so it can be searched for in the bytes.
fn random_value(edit rng: Rng, shape: Shape, place: List<Text>) -> Value {
  match shape {
    :record(fields) => :record(fields.filter_map(((name, inner)) => {
      if rng.below(5) == 0 { return none }
      (name, random_value(edit rng, inner, place + [name]))
    }))
    :list(item) => {
      count = rng.below(5)
      :list(List.filled_by(count, position => {
        if position + 1 < count and rng.below(5) == 0 { return none }
        some(random_value(edit rng, item, place + ["{position}"]))
      }))
    }
    :text => :text("<{place.join(".")}>")
    else => :int(rng.below(1000))
  }
}

// Walks down the schema, so that the path always matches something.
fn random_path(edit rng: Rng, root: Shape) -> Text {
  var words = List<Text>(), shape: read Shape = root
  while words.is_empty() or rng.below(5) > 0 {
    var word = ""
    if shape is :record(fields) {
      slot = rng.below(fields.size)
      word = fields[slot].0
      shape = fields[slot].1
    } else if shape is :list(item) {
      word = "{rng.below(3)}"
      shape = item
    } else {
      break
    }

    words.push(match rng.below(12) {
      0 => "**"
      1..=3 => "*"
      else => word
    })
  }

  words.join(".")
}

data World { root: Shape, schema: Schema, value: Value, listing: List<u8> }

fn random_world(edit rng: Rng) -> World {
  fields = random_fields(edit rng, 3)
  root = Shape.record(fields)
  schema = Schema.new(fields)
  value = random_value(edit rng, root, [])
  World { root, schema, value, listing: schema.encode(value) }
}

fn random_rule(edit rng: Rng, root: Shape, depth: Int = 2) -> Rule {
  choice = if depth > 0 { rng.below(6) } else { 2 }
  if choice >= 2 {
    inclusions = List.filled_by(1 + rng.below(4), _ => random_path(edit rng, root))
    var paths = inclusions
      + List.filled_by(rng.below(3) / 2 + rng.below(2), _ => "-{random_path(edit rng, root)}")
    rng.shuffle(edit paths)
    return :paths(paths)
  }

  a = random_rule(edit rng, root, depth - 1)
  b = random_rule(edit rng, root, depth - 1)
  if choice == 0 { :combined(a, b) } else { :intersected(a, b) }
}

fn compile(schema: Schema, rule: Rule) -> Mask {
  match rule {
    :paths(paths) => schema.mask(paths.map(path => path[..]))
    :combined(a, b) => compile(schema, a).combine(compile(schema, b))
    :intersected(a, b) => compile(schema, a).intersect(compile(schema, b))
  }
}

// The numbers and texts in a value, each with its place.
fn leaves(value: Value, place: List<Text> = []) -> List<(List<Text>, Value)> {
  match value {
    :record(fields) => fields.flat_map(((name, field)) => leaves(field, place + [name]))
    :list(items) => {
      var found = List<(List<Text>, Value)>()
      for position, item in items {
        if item is some(present) { found.append(leaves(present, place + ["{position}"])) }
      }

      found
    }
    else => [(place, value)]
  }
}

test "trimming gives the plain version's listing, which is valid and of the calculated size" (
  seed: u64,
) {
  var rng = random.new(seed)
  for _ in 0..rounds {
    world = random_world(edit rng)
    rule = random_rule(edit rng, world.root)
    mask = compile(world.schema, rule)
    trimmed = mask.trim(world.listing)
    expect trimmed == world.schema.encode(plain.trim(rule, world.root, world.value))
    expect world.schema.check(trimmed) succeeds
    expect mask.trimmed_size(world.listing) == trimmed.size and trimmed.size <= world.listing.size

    // Nothing that was in the buffer shows through.
    var buffer = List.filled(world.listing.size, u8(0xaa))
    size = mask.trim_into(world.listing, edit buffer)
    expect buffer[..size] == trimmed and buffer[size..].all(byte => byte == 0xaa)
  }
}

test "a selected field reads as it did, and no other field's bytes are left" (seed: u64) {
  var rng = random.new(seed)
  for _ in 0..rounds {
    world = random_world(edit rng)
    rule = random_rule(edit rng, world.root)
    trimmed = compile(world.schema, rule).trim(world.listing)
    for (place, leaf) in leaves(world.value) {
      found = world.schema.get(trimmed, place.join("."))
      if plain.is_included(rule, :int, place) and not plain.is_excluded(rule, place) {
        expect found == leaf
      } else {
        expect found is none
        if leaf is :text(text) { expect not trimmed.contains(text) }
      }
    }
  }
}

test "two masks in turn give the same bytes as their intersection" (seed: u64) {
  var rng = random.new(seed)
  for _ in 0..rounds {
    world = random_world(edit rng)
    a = compile(world.schema, random_rule(edit rng, world.root))
    b = compile(world.schema, random_rule(edit rng, world.root))
    at_once = a.intersect(b).trim(world.listing)
    expect b.trim(a.trim(world.listing)) == at_once
    expect a.trim(b.trim(world.listing)) == at_once
  }
}

test "a path is refused exactly when it matches nothing in the schema" (seed: u64) {
  var rng = random.new(seed)
  words = ["a", "b", "c", "0", "*", "**"]
  for _ in 0..rounds {
    world = random_world(edit rng)
    path = List.filled_by(1 + rng.below(4), _ => Text(words[rng.below(words.size)])).join(".")
    if plain.reaches(plain.words(path), world.root, []) {
      expect world.schema.mask([path]) succeeds
    } else {
      expect world.schema.mask([path]) fails :matches_nothing(_)
    }
  }
}

test "a damaged listing is refused or trimmed, and one that's still valid is trimmed rightly" (
  seed: u64,
) {
  var rng = random.new(seed)
  world = random_world(edit rng)
  rule = random_rule(edit rng, world.root)
  mask = compile(world.schema, rule)
  for _ in 0..5 * rounds {
    var damaged = copy world.listing
    at = rng.below(damaged.size)
    damaged[at] = u8.wrap(damaged[at] + rng.below(9) - 4)
    trimmed = mask.trim(damaged) catch _ {
      expect world.schema.check(damaged) fails
      continue
    }

    expect trimmed.size <= damaged.size
    value = world.schema.decode(damaged) catch _ { continue }
    expect trimmed == world.schema.encode(plain.trim(rule, world.root, value))
  }
}
