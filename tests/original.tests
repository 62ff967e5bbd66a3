// Compares the package with its original version, on every result and every failure. Tables and
// texts come in many sizes here, since the tuned code treats small and large ones differently.

import fieldmask { BadPath, BadValue, Damaged, Fields, Mask, NoRoom, Schema, Shape, Value }
import random { Rng }
import ../bench/listings
import ../src/hotel
import ./draw { Scale, random_fields, random_path, random_value, with_damage }
import ./original/mask as original
import ./original/writer

data Masks { tuned: Mask, first: original.Mask }

fn compile_both(schema: Schema, root: Shape, paths: [Str]) -> Masks {
  Masks { tuned: schema.mask(paths), first: original.Mask.of_paths(root, paths) }
}

fn Masks.combine(self, other: Masks) -> Masks {
  Masks { tuned: @tuned.combine(other.tuned), first: @first.combine(other.first) }
}

fn Masks.intersect(self, other: Masks) -> Masks {
  Masks { tuned: @tuned.intersect(other.tuned), first: @first.intersect(other.first) }
}

fn random_masks(edit rng: Rng, schema: Schema, root: Shape, depth: Int = 2) -> Masks {
  if depth > 0 and rng.below(3) == 0 {
    a = random_masks(edit rng, schema, root, depth - 1)
    b = random_masks(edit rng, schema, root, depth - 1)
    return if rng.chance(0.5) { a.combine(b) } else { a.intersect(b) }
  }

  var paths = List.filled_by(rng.below(7), _ => random_path(edit rng, :wide, root))
  if rng.below(4) == 0 { paths.push("*") }
  for _ in 0..rng.below(3) { paths.push("-{random_path(edit rng, :wide, root)}") }
  rng.shuffle(edit paths)
  compile_both(schema, root, paths.map(path => path[..]))
}

type Outcome = written(List<u8>) | damaged(Damaged) | no_room

// A result comes with the rest of its buffer, which has to be left alone.
fn outcome(room: Size, trim_into: fn(edit [u8]) -> Size fails Damaged | NoRoom) -> (Outcome, Size) {
  var buffer = List.filled(room, u8(0xaa))
  size = trim_into(edit buffer) catch failure {
    return match failure {
      Damaged(damage) => (:damaged(damage), 0)
      NoRoom(_) => (:no_room, 0)
    }
  }

  (:written(buffer), size)
}

fn Masks.compare_with_room(self, listing: [u8], room: Size) -> (Outcome, Size) {
  expected = outcome(room, (edit buffer) => @first.trim_into(listing, edit buffer))
  expect outcome(room, (edit buffer) => @tuned.trim_into(listing, edit buffer)) == expected
  expected
}

fn Masks.compare(self, listing: [u8], edit rng: Rng) {
  (expected, size) = @compare_with_room(listing, listing.size + 64)
  match expected {
    :written(buffer) => {
      expect @tuned.trim(listing) == buffer[..size]
      expect @tuned.trimmed_size(listing) == @first.trimmed_size(listing)
      for room in [size, size - 1, rng.below(size)] { _ = @compare_with_room(listing, room) }
    }
    :damaged(damage) => {
      expect @tuned.trim(listing) fails Damaged(same) and same == damage
      expect @tuned.trimmed_size(listing) fails Damaged(again) and again == damage
      _ = @compare_with_room(listing, rng.below(listing.size + 1))
    }
    :no_room => panic("the buffer was larger than the listing")
  }
}

// `decode` is the plain version of `check`.
fn compare_checks(schema: Schema, listing: [u8]) {
  _ = schema.decode(listing) catch Damaged(refusal) {
    expect schema.check(listing) fails Damaged(same) and same == refusal
    return
  }

  expect schema.check(listing) succeeds
}

test "random listings are trimmed and checked as they were, whole or damaged" (seed: u64) {
  var rng = random.new(seed)
  fields = random_fields(edit rng, :wide, Scale.wide.depth)
  (root, schema) = (Shape.record(fields), Schema.new(fields))
  listing = schema.encode(random_value(edit rng, :wide, root, label: none))
  expect schema.check(listing) succeeds
  for _ in 0..4 {
    masks = random_masks(edit rng, schema, root)
    masks.compare(listing, edit rng)
    for _ in 0..4 {
      damaged = with_damage(edit rng, listing)
      masks.compare(damaged, edit rng)
      compare_checks(schema, damaged)
    }
  }
}

test "the travel site's listings are trimmed and checked as they were" {
  var rng = random.new(each(0..6))
  (root, schema) = (Shape.record(hotel.fields), Schema.hotel())
  listing = schema.encode(listings.hotel(edit rng, 1))
  private = compile_both(schema, root, ["-supplier", "-**.supplier_cost", "-**.email"])
  partner = compile_both(schema, root, ["*", "-reviews.*.text"])
  pages = [
    "id price position",
    "id name price stars address.city photos.0.url rooms.*.rates.0.price reviews.*.score",
    "* -**.preview -reviews.*.author",
  ]

  expect schema.check(listing) succeeds
  for page in pages {
    request = compile_both(schema, root, page.words().list()).combine(private)
    for masks in [request, request.intersect(partner), random_masks(edit rng, schema, root)] {
      masks.compare(listing, edit rng)
      damaged = with_damage(edit rng, listing)
      masks.compare(damaged, edit rng)
      compare_checks(schema, damaged)
    }
  }
}

test "results of every size are returned whole, from short listings and long ones" {
  fields: Fields = [("id", :int), ("logo", :bytes), ("videos", :list(:bytes))]
  (root, schema) = (Shape.record(fields), Schema.new(fields))
  var rng = random.new(1)
  masks =
    compile_both(schema, root, each("id logo", "id logo videos.1", "* -videos.0").words().list())
  videos = Value.list([:bytes(List.filled(each(0, 5_000, 300_000), u8(1)))])

  // The result is 23 bytes more than the logo, or 32 with an empty list of videos.
  for size in [0, 104, 105, 106, 4_063, 4_064, 4_065] {
    logo = Value.bytes(rng.bytes(size))
    listing = schema.encode(:record([("id", :int(1)), ("logo", logo), ("videos", videos)]))
    masks.compare(listing, edit rng)
  }
}

// Moves each offset of a table whose values all have 9 bytes.
fn damage_each_offset(schema: Schema, masks: Masks, listing: [u8], table_at: Size, count: Size) {
  var rng = random.new(1)
  masks.compare(listing, edit rng)
  for slot in 0..=count {
    at = table_at + 1 + 4 * slot
    for change in [-10, -9, -4, 1, 4, 9, 10, 1 << 31] {
      var damaged = listing.list()
      damaged.store_le32(at, u32.wrap(listing.load_le32(at) + change))
      masks.compare(damaged, edit rng)
      compare_checks(schema, damaged)
    }
  }
}

test "every offset of a list is tested, whether or not there are bytes after it" {
  fields: Fields = [("ids", :list(:int)), ("tail", :bytes)]
  (root, schema) = (Shape.record(fields), Schema.new(fields))
  count = each(1, 2, 7, 8, 9, 15, 16, 17, 24, 25)
  ids = Value.list(List.filled(count, some(Value.int(7))))
  tail = Value.bytes(List.filled(each(0, 80), u8(1)))
  listing = schema.encode(:record([("ids", ids), ("tail", tail)]))
  damage_each_offset(
    schema,
    compile_both(schema, root, [each("ids.0", "ids.1")]),
    listing,
    13,
    count,
  )
}

test "every offset of the top table is tested" {
  fields: Fields = List.filled_by(17, slot => ("f{slot}", Shape.int))
  (root, schema) = (Shape.record(fields), Schema.new(fields))
  count = each(6, 7, 8, 9, 16, 17)
  listing = schema.encode(:record(List.filled_by(count, slot => ("f{slot}", Value.int(slot)))))
  masks = compile_both(schema, root, each("f1", "f1 f2 f3 f4 f5 f6", "* -f6 -f7").words().list())
  damage_each_offset(schema, masks, listing, 0, count)
}

test "the same paths are refused, and the first bad one is reported" (seed: u64) {
  var rng = random.new(seed)
  (root, schema) = (Shape.record(hotel.fields), Schema.hotel())
  words =
    "* * ** ** ** rooms photos rates price name url 0 01 4294967295 4294967296 1a a* é -".words()
        .list()
      + [""]
  for _ in 0..20 {
    texts = List.filled_by(1 + rng.below(2), _ => {
      path = List.filled_by(1 + rng.below(4), _ => words[rng.below(words.size)]).join(".")
      if rng.chance(0.3) { "-{path}" } else { path }
    })

    paths = texts.map(path => path[..])
    _ = original.Mask.of_paths(root, paths) catch BadPath(refusal) {
      expect schema.mask(paths) fails BadPath(same) and same == refusal
      continue
    }

    expect schema.mask(paths) succeeds
  }
}

// Shuffles some records' fields, and now and then repeats one, renames one or changes a type.
fn disorder(value: Value, edit rng: Rng) -> Value {
  if rng.below(200) == 0 { return :bool(true) }
  match value {
    :record(fields) => {
      var changed = fields.map(((name, field)) => (name, disorder(field, edit rng)))
      if rng.below(40) == 0 and rng.choice(fields) is some(field) { changed.push(field) }
      if rng.below(40) == 0 {
        changed.push((if rng.chance(0.5) { "" } else { "f30" }, :int(1)))
      }

      if rng.chance(0.5) { rng.shuffle(edit changed) }
      :record(changed)
    }
    :list(items) => :list(items.map(item => item.map(present => disorder(present, edit rng))))
    else => value
  }
}

fn compare_encodings(root: Shape, schema: Schema, value: Value) {
  var expected = List<u8>()
  writer.write(root, value, "", edit expected) catch BadValue(refusal) {
    expect schema.encode(value) fails BadValue(same) and same == refusal
    return
  }

  expect schema.encode(value) == expected
}

test "values are encoded or refused as they were" (seed: u64) {
  var rng = random.new(seed)
  fields = random_fields(edit rng, :wide, Scale.wide.depth)
  (root, schema) = (Shape.record(fields), Schema.new(fields))
  for _ in 0..4 {
    compare_encodings(
      root,
      schema,
      disorder(random_value(edit rng, :wide, root, label: none), edit rng),
    )
  }
}

test "wide records are encoded or refused as they were, in any order and with several faults" (
  seed: u64,
) {
  var rng = random.new(seed)
  fields: Fields = List.filled_by(rng.between(15, 100), slot => ("f{slot}", Shape.int))
  var given = List.filled_by(fields.size, slot => ("f{slot}", Value.int(slot)))
  given.retain(_ => rng.chance(0.8))
  if rng.chance(0.7) { rng.shuffle(edit given) }

  // Each of these may be repeated, unknown or of the wrong type.
  for _ in 0..rng.below(4) {
    field = (
      "f{rng.below(fields.size + 20)}",
      if rng.chance(0.5) { Value.bool(true) } else { Value.int(0) },
    )
    if rng.chance(0.5) { given.retain(other => other.0 != field.0) }
    given.insert(rng.below(given.size + 1), field)
  }

  compare_encodings(:record(fields), Schema.new(fields), :record(given))
}
