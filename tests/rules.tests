// The rules in NOTES.md, on random schemas, listings and paths.

import fieldmask { CannotRemoveItem, Damaged, Mask, Schema, Shape, Value }
import random { Rng }
import ../src/format { Encoded, Table }
import ../src/path as path_syntax
import ./draw { Scale, random_fields, random_path, random_shape, random_value, with_changed_byte }
import ./helpers { expect_refusal }
import ./plain { Rule }

// Bytes that are in no other field. A bool is too short to have any.
fn marker(leaf: Value) -> List<u8>? {
  match leaf {
    :text(text) => copy text.bytes
    :bytes(bytes) => bytes
    :int(number) => u64.wrap(number).le_bytes().list()
    :float(number) => number.bits().le_bytes().list()
    else => none
  }
}

data World { scale: Scale, root: Shape, schema: Schema, value: Value, listing: List<u8> }

fn random_world(edit rng: Rng, scale: Scale) -> World {
  fields = random_fields(edit rng, scale, scale.depth)
  root = Shape.record(fields)
  schema = Schema.new(fields)
  value = random_value(edit rng, scale, root, "stored")
  World { scale, root, schema, value, listing: schema.encode(value) }
}

// The shape of a field that's present, and where it starts and ends in the listing.
fn World.find(self, place: [Text]) -> (Shape, Size, Size) {
  (slots, shape) = path_syntax.locate(@root, place.join("."))
  found = format.find(@listing, slots) else panic("the field is present")
  (shape, found.at, found.at + found.bytes.size)
}

fn random_rule(edit rng: Rng, world: World, depth: Int = 2) -> Rule {
  choice = if depth > 0 { rng.below(7) } else { 3 }
  if choice >= 3 {
    inclusions =
      List.filled_by(1 + rng.below(4), _ => random_path(edit rng, world.scale, world.root))
    var paths = inclusions + List.filled_by(
      rng.below(3) / 2 + rng.below(2),
      _ => "-{random_path(edit rng, world.scale, world.root)}",
    )
    rng.shuffle(edit paths)
    return :paths(paths)
  }

  a = random_rule(edit rng, world, depth - 1)
  if choice == 2 { return :rest(a) }
  b = random_rule(edit rng, world, depth - 1)
  if choice == 0 { :combined(a, b) } else { :intersected(a, b) }
}

fn mask_of(schema: Schema, rule: Rule) -> Mask {
  match rule {
    :paths(paths) => schema.mask(paths.map(path => path[..]))
    :combined(a, b) => mask_of(schema, a).combine(mask_of(schema, b))
    :intersected(a, b) => mask_of(schema, a).intersect(mask_of(schema, b))
    :rest(first) => mask_of(schema, first).rest()
  }
}

// The values in a value that aren't tables, each with its place.
fn leaves(value: Value, place: List<Text> = []) -> List<(List<Text>, Value)> {
  match value {
    :record(fields) => fields.flat_map(((name, field)) => leaves(field, place + [name]))
    :list(items) => {
      var found = List<(List<Text>, Value)>()
      for position, item in items {
        if item is some(present) { found.append(leaves(present, place + ["{position}"])) }
      }

      found
    }
    else => [(place, value)]
  }
}

test "a value of any shape decodes to itself" (seed: u64) {
  var rng = random.new(seed)
  world = random_world(edit rng, each(Scale.all))
  expect world.schema.decode(world.listing) == world.value
}

test "trimming gives the plain version's listing, which is valid and of the calculated size" (
  seed: u64,
) {
  var rng = random.new(seed)
  scale = each(Scale.all)
  for _ in 0..scale.rounds {
    world = random_world(edit rng, scale)
    rule = random_rule(edit rng, world)
    mask = mask_of(world.schema, rule)
    trimmed = mask.trim(world.listing)
    expect trimmed == world.schema.encode(plain.trim(rule, world.root, world.value))
    expect world.schema.check(trimmed) succeeds
    expect mask.trimmed_size(world.listing) == trimmed.size and trimmed.size <= world.listing.size

    // Nothing that was in the buffer shows through.
    var buffer = List.filled(world.listing.size, u8(0xaa))
    size = mask.trim_into(world.listing, edit buffer)
    expect buffer[..size] == trimmed and buffer[size..].all(byte => byte == 0xaa)
  }
}

test "a selected field reads as it did, and no other field's bytes are left" (seed: u64) {
  var rng = random.new(seed)
  scale = each(Scale.all)
  for _ in 0..scale.rounds {
    world = random_world(edit rng, scale)
    rule = random_rule(edit rng, world)
    trimmed = mask_of(world.schema, rule).trim(world.listing)
    for (place, leaf) in leaves(world.value) {
      found = world.schema.get(trimmed, place.join("."))
      if plain.is_included(rule, :int, place) and not plain.is_excluded(rule, place) {
        expect found == leaf
      } else {
        expect found is none
        if marker(leaf) is some(bytes) { expect not trimmed.contains(bytes) }
      }
    }
  }
}

test "a subtree that's wholly selected is moved without being opened" (seed: u64) {
  var rng = random.new(seed)
  scale = each(Scale.all)
  for _ in 0..scale.rounds {
    world = random_world(edit rng, scale)
    rule = random_rule(edit rng, world)
    mask = mask_of(world.schema, rule)

    // Any table that's filled with this byte would be refused if it were opened.
    var spoiled = copy world.listing
    for (place, _) in leaves(world.value) {
      for depth in 1..place.size {
        (shape, start, end) = world.find(place[..depth])
        if plain.is_wholly_selected(rule, shape, place[..depth]) { spoiled[start..end].fill(0xff) }
      }
    }

    size = mask.trim(world.listing).size
    expect mask.trim(spoiled).size == size and mask.trimmed_size(spoiled) == size
  }
}

fn buffer_after_failure(mask: Mask, listing: [u8], room: Size) -> List<u8> {
  var buffer = List.filled(room, u8(0xaa))
  expect mask.trim_into(listing, edit buffer) fails
  buffer
}

test "a trim that fails leaves nothing in the buffer of a field that isn't kept" (seed: u64) {
  var rng = random.new(seed)
  scale = each(Scale.all)
  for _ in 0..scale.rounds {
    world = random_world(edit rng, scale)
    rule = random_rule(edit rng, world)
    mask = mask_of(world.schema, rule)

    // These differ in every byte of each value that isn't kept.
    var listing = copy world.listing, other = copy world.listing, tables: List<Size> = [0]
    for (place, _) in leaves(world.value) {
      if place.size > 1 { tables.push(world.find(place[..place.size - 1]).1) }
      if plain.is_included(rule, :int, place) and not plain.is_excluded(rule, place) { continue }
      (_, start, end) = world.find(place)
      for edit byte in other[start..end] { byte = ~byte }
    }

    size = mask.trimmed_size(listing)
    for room in [size - 1, rng.below(size)] {
      expect buffer_after_failure(mask, listing, room) == buffer_after_failure(mask, other, room)
    }

    tag_at = tables[rng.below(tables.size)]
    (listing[tag_at], other[tag_at]) = (0xff, 0xff)
    _ = mask.trim(listing) catch _ {
      expect buffer_after_failure(mask, listing, size) == buffer_after_failure(mask, other, size)
    }
  }
}

test "two masks in turn give the same bytes as their intersection" (seed: u64) {
  var rng = random.new(seed)
  scale = each(Scale.all)
  for _ in 0..scale.rounds {
    world = random_world(edit rng, scale)
    a = mask_of(world.schema, random_rule(edit rng, world))
    b = mask_of(world.schema, random_rule(edit rng, world))
    at_once = a.intersect(b).trim(world.listing)
    expect b.trim(a.trim(world.listing)) == at_once
    expect a.trim(b.trim(world.listing)) == at_once
  }
}

test "a path is refused exactly when it matches nothing in the schema" (seed: u64) {
  var rng = random.new(seed)
  scale = each(Scale.all)
  words = ["a", "b", "c", "0", "*", "**"]
  for _ in 0..scale.rounds {
    world = random_world(edit rng, scale)
    path = List.filled_by(1 + rng.below(4), _ => Text(words[rng.below(words.size)])).join(".")
    if plain.reaches(plain.words(path), world.root, []) {
      expect world.schema.mask([path]) succeeds
    } else {
      expect world.schema.mask([path]) fails :matches_nothing(_)
    }
  }
}

test "a damaged listing is refused or trimmed, and one that's still valid is trimmed rightly" (
  seed: u64,
) {
  var rng = random.new(seed)
  scale = each(Scale.all)
  world = random_world(edit rng, scale)
  rule = random_rule(edit rng, world)
  mask = mask_of(world.schema, rule)
  for _ in 0..10 * scale.rounds {
    damaged = with_changed_byte(edit rng, world.listing)
    trimmed = mask.trim(damaged) catch _ {
      expect world.schema.check(damaged) fails
      continue
    }

    expect trimmed.size <= damaged.size
    value = world.schema.decode(damaged) catch _ { continue }
    expect trimmed == world.schema.encode(plain.trim(rule, world.root, value))
  }
}

// Another listing of the same schema, whose texts and bytes are in no stored one.
fn random_changes(edit rng: Rng, world: World) -> World {
  value = random_value(edit rng, world.scale, world.root, "changed")
  World { ..world, value, listing: world.schema.encode(value) }
}

fn plain_update(rule: Rule, stored: World, changes: Value) -> List<u8> {
  value = plain.update(rule, stored.root, stored.value, changes) else panic("the listing stays")
  stored.schema.encode(value)
}

// Whether the plain version refuses to remove an item. If so, each of the three calls has to.
fn is_refused(rule: Rule, mask: Mask, stored: World, changes: Value) -> Bool {
  if not plain.cannot_remove(rule, stored.root, stored.value, changes) { return false }
  expect_refusal(mask, stored.listing, stored.schema.encode(changes), :cannot_remove)
  true
}

test "an update gives the plain version's listing, of the calculated size" (seed: u64) {
  var rng = random.new(seed)
  scale = each(Scale.all)
  for _ in 0..scale.rounds {
    stored = random_world(edit rng, scale)
    rule = random_rule(edit rng, stored)
    mask = mask_of(stored.schema, rule)
    for value in [random_changes(edit rng, stored).value, :record([])] {
      if is_refused(rule, mask, stored, value) { continue }
      changes = stored.schema.encode(value)
      updated = mask.update(stored.listing, changes)
      expect updated == plain_update(rule, stored, value)
      expect mask.updated_size(stored.listing, changes) == updated.size

      var buffer = List.filled(stored.listing.size + changes.size, u8(0xaa))
      expect mask.update_into(stored.listing, changes, edit buffer[..updated.size - 1]) fails
      expect buffer.all(byte => byte == 0xaa)
      size = mask.update_into(stored.listing, changes, edit buffer)
      expect buffer[..size] == updated and buffer[size..].all(byte => byte == 0xaa)
    }
  }
}

test "after an update, a kept field reads as in the changes, and any other as stored" (seed: u64) {
  var rng = random.new(seed)
  scale = each(Scale.all)
  for _ in 0..scale.rounds {
    stored = random_world(edit rng, scale)
    changes = random_changes(edit rng, stored)
    rule = random_rule(edit rng, stored)
    mask = mask_of(stored.schema, rule)
    if is_refused(rule, mask, stored, changes.value) { continue }
    updated = mask.update(stored.listing, changes.listing)
    for (place, _) in leaves(stored.value) + leaves(changes.value) {
      source = if plain.is_kept(rule, :int, place) { changes.listing } else { stored.listing }
      path = place.join(".")
      expect stored.schema.get(updated, path) == stored.schema.get(source, path)
    }

    for (place, leaf) in leaves(changes.value) {
      if plain.is_kept(rule, :int, place) { continue }
      if marker(leaf) is some(bytes) { expect not updated.contains(bytes) }
    }
  }
}

test "an update puts a trimmed copy back, and trims the changes into an empty listing" (seed: u64) {
  var rng = random.new(seed)
  scale = each(Scale.all)
  for _ in 0..scale.rounds {
    world = random_world(edit rng, scale)
    mask = mask_of(world.schema, random_rule(edit rng, world))
    trimmed = mask.trim(world.listing)
    expect mask.update(world.listing, trimmed) == world.listing
    expect mask.update(world.schema.encode(:record([])), world.listing) == trimmed
  }
}

test "an update doesn't open a stored subtree that the mask doesn't keep" (seed: u64) {
  var rng = random.new(seed)
  scale = each(Scale.all)
  for _ in 0..scale.rounds {
    stored = random_world(edit rng, scale)
    changes = random_changes(edit rng, stored)
    rule = random_rule(edit rng, stored)
    mask = mask_of(stored.schema, rule)

    var spoiled = copy stored.listing
    for (place, _) in leaves(stored.value) {
      for depth in 1..place.size {
        (shape, start, end) = stored.find(place[..depth])
        if not plain.is_kept(rule, shape, place[..depth]) { spoiled[start..end].fill(0xff) }
      }
    }

    if is_refused(rule, mask, World { ..stored, listing: spoiled }, changes.value) { continue }
    expect mask.update(spoiled, changes.listing).size
      == mask.update(stored.listing, changes.listing).size
  }
}

test "changes are refused just as `check` refuses them, and any others are applied" (seed: u64) {
  var rng = random.new(seed)
  scale = each(Scale.all)
  stored = random_world(edit rng, scale)
  changes = random_changes(edit rng, stored).listing
  rule = random_rule(edit rng, stored)
  mask = mask_of(stored.schema, rule)
  for _ in 0..6 * scale.rounds {
    damaged = with_changed_byte(edit rng, changes)
    stored.schema.check(damaged) catch expected {
      for listing in [stored.listing, with_changed_byte(edit rng, stored.listing)] {
        expect_refusal(mask, listing, damaged, :damaged_changes(expected))
      }

      continue
    }

    value = stored.schema.decode(damaged)
    if is_refused(rule, mask, stored, value) { continue }
    expect mask.update(stored.listing, damaged) == plain_update(rule, stored, value)
  }
}

// Where the value that starts at `at` in a trim starts in the original.
fn original_start(original: Encoded, trimmed: Encoded, at: Size) -> Size {
  if at == trimmed.at { return original.at }
  table = Table.open(trimmed)
  for slot in 0..table.slot_count {
    if table.get(slot) is some(inner) and at < inner.at + inner.bytes.size {
      source = Table.open(original).get(slot) else panic("a trim adds no field")
      return original_start(source, inner, at)
    }
  }

  panic("a value starts there")
}

// Why `trim` refuses a listing, or else why `check` refuses its trim, with the listing's own byte.
fn damage_in_kept(schema: Schema, mask: Mask, listing: [u8]) -> Damaged? {
  trimmed = mask.trim(listing) catch damaged { return damaged }
  schema.check(trimmed) catch damaged {
    at = original_start(Encoded { bytes: listing }, Encoded { bytes: trimmed }, damaged.at)
    return Damaged { ..damaged, at }
  }

  none
}

fn expect_kept_part_checked(schema: Schema, mask: Mask, stored: [u8], changes: [u8]) {
  if damage_in_kept(schema, mask, stored) is some(expected) {
    return expect_refusal(mask, stored, changes, :damaged_stored(expected))
  }

  expect mask.update(stored, mask.trim(stored)) == stored
  size = mask.updated_size(stored, changes) catch CannotRemoveItem(_) {
    return expect_refusal(mask, stored, changes, :cannot_remove)
  }

  expect mask.update(stored, changes).size == size
}

test "a stored listing is refused just as trimming it and checking the trim would" (seed: u64) {
  var rng = random.new(seed)
  scale = each(Scale.all)
  stored = random_world(edit rng, scale)
  changes = random_changes(edit rng, stored).listing
  mask = mask_of(stored.schema, random_rule(edit rng, stored))
  for _ in 0..10 * scale.rounds {
    expect_kept_part_checked(
      stored.schema,
      mask,
      with_changed_byte(edit rng, stored.listing),
      changes,
    )
  }
}

// The same shape, with a field added at the end of some of its records.
fn extended(edit rng: Rng, shape: Shape) -> Shape {
  match shape {
    :record(fields) => {
      var later = fields.map(((name, inner)) => (name, extended(edit rng, inner)))
      if rng.below(3) == 0 { later.push(("added", random_shape(edit rng, :small, 1))) }
      :record(later)
    }
    :list(item) => :list(extended(edit rng, item))
    else => shape
  }
}

test "a later schema's listing is refused just as trimming it and checking the trim would" (
  seed: u64,
) {
  var rng = random.new(seed)
  scale = each(Scale.all)
  for _ in 0..scale.rounds {
    changes = random_world(edit rng, scale)
    :record(fields) = extended(edit rng, changes.root) else panic("a listing is a record")
    stored = Schema.new(fields).encode(random_value(edit rng, scale, :record(fields), "stored"))
    mask = mask_of(changes.schema, random_rule(edit rng, changes))
    expect_kept_part_checked(changes.schema, mask, stored, changes.listing)
  }
}

test "each single value is in one of a mask's trim and its rest's, unless it's excluded" (
  seed: u64,
) {
  var rng = random.new(seed)
  scale = each(Scale.all)
  for _ in 0..scale.rounds {
    world = random_world(edit rng, scale)
    rule = random_rule(edit rng, world)
    mask = mask_of(world.schema, rule)
    trims = [mask.trim(world.listing), mask.rest().trim(world.listing)]
    expect trims[1] == world.schema.encode(plain.trim(:rest(rule), world.root, world.value))
    for (place, leaf) in leaves(world.value) {
      found = trims.filter_map(trimmed => world.schema.get(trimmed, place.join(".")))
      expect found == if plain.is_excluded(rule, place) { [] } else { [leaf] }
    }

    // Together they have all that isn't excluded.
    allowed = mask.combine(world.schema.mask(["*"]))
    expect mask.rest().update(trims[0], trims[1]) == allowed.trim(world.listing)
  }
}

test "an update by the rest changes no value that the mask keeps or excludes" (seed: u64) {
  var rng = random.new(seed)
  scale = each(Scale.all)
  for _ in 0..scale.rounds {
    stored = random_world(edit rng, scale)
    changes = random_changes(edit rng, stored)
    rule = random_rule(edit rng, stored)
    rest = mask_of(stored.schema, rule).rest()
    if is_refused(:rest(rule), rest, stored, changes.value) { continue }
    updated = rest.update(stored.listing, changes.listing)
    for (place, _) in leaves(stored.value) + leaves(changes.value) {
      stays = plain.is_kept(rule, :int, place) or plain.is_excluded(rule, place)
      (source, path) = (if stays { stored.listing } else { changes.listing }, place.join("."))
      expect stored.schema.get(updated, path) == stored.schema.get(source, path)
    }
  }
}
