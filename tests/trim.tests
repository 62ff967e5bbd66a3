import fieldmask { Damaged, NoRoom, Schema }
import ./helpers { mask, sample_listing, shown }

fn sample_trim(paths: Str) -> List<u8> { mask(paths).trim(sample_listing()) }

fn shown_trim(paths: Str) -> Text { shown(sample_trim(paths)) }

test "a map gets a hotel's price and position" {
  expect shown_trim("price position")
    == `{price: {amount: 12900, currency: "EUR"}, position: {latitude: 38.7139, longitude: -9.1334}}`
}

test "a trimmed listing, worked by hand" {
  expect sample_trim("price.currency") == concat([
    [0, 13, 0, 0, 0, 13, 0, 0, 0, 30, 0, 0, 0],
    [0, 13, 0, 0, 0, 13, 0, 0, 0, 17, 0, 0, 0],
    [4, 'E', 'U', 'R'],
  ])
}

test "wildcards go through lists and records" {
  expect shown_trim("rooms.*.sleeps") == "\{rooms: [\{sleeps: 2}, \{sleeps: 3}]}"
  expect shown_trim("*.name") == `{supplier: {name: "Tejo Beds"}}`
  expect shown_trim("**.score") == `{reviews: [{score: 10}, {score: 9}]}`
  expect sample_trim(each("*", "**")) == sample_listing()
}

test "an item of a list keeps its position" {
  expect shown_trim("amenities.1") == `{amenities: [_, "terrace"]}`
  expect shown_trim("amenities -amenities.1") == `{amenities: ["wifi", _, "breakfast"]}`
  expect shown_trim("rooms.*.sleeps rooms.1.name")
    == `{rooms: [{sleeps: 2}, {name: "Room 1", sleeps: 3}]}`
}

test "a table on the way to a selected field stays, even if it's left empty" {
  expect shown_trim("address.postcode") == `{address: {}}`
  expect shown_trim("amenities.99") == `{amenities: []}`
  expect shown_trim("supplier -supplier.*") == `{supplier: {}}`
}

test "an exclusion beats an inclusion, however exact that is" {
  paths =
    each("id supplier.email -supplier", "-supplier supplier.email id", "id supplier -supplier.**")
  expect shown_trim(paths) == `{id: 7}`
}

test "with no inclusion, the result is an empty listing" {
  expect sample_trim(each("", "-supplier", "* -*", "* -**")) == [0, 5, 0, 0, 0]
}

test "excluded bytes are gone" {
  expect sample_listing().contains(".example")
  expect not sample_trim("* -**.email").contains(".example")
}

test "a buffer that's too small is refused, and bytes after the result are left alone" {
  by = mask("id rooms.*.name supplier.name")
  source = sample_listing()
  expected = by.trim(source)
  expect by.trimmed_size(source) == expected.size
  for size in 0..expected.size {
    var small = List.filled(size, u8(0))
    expect by.trim_into(source, edit small) fails NoRoom {}
  }

  var buffer = List.filled(expected.size + 2, u8(0xaa))
  expect by.trim_into(source, edit buffer) == expected.size
  expect buffer == expected + [0xaa, 0xaa]
}

test "damage is reported in a table that's rebuilt, and copied in one that's moved" {
  var damaged = sample_listing()
  price_at = Int(damaged.load_le32(5))
  damaged[price_at + 5] = 0

  schema = Schema.hotel()
  expect schema.mask(["price.amount"]).trim(damaged) fails Damaged {
    at: price_at,
    damage: :bad_offsets,
  }

  expect schema.check(schema.mask(["price"]).trim(damaged)) fails Damaged {
    damage: :bad_offsets,
    ..,
  }

  expect schema.mask(["id"]).trim(damaged) == sample_trim("id")
  expect schema.mask(["*"]).trim(damaged[..100]) fails Damaged { at: 0, damage: :bad_offsets }
}

test "a field from a later schema is kept only with the whole of its record" {
  older = Schema.new([("a", :int), ("b", :int)])
  newer = Schema.new([("a", :int), ("b", :int), ("c", :int)])
  source = newer.encode(:record([("a", :int(1)), ("b", :int(2)), ("c", :int(3))]))
  expect "{newer.decode(older.mask(["a", "b"]).trim(source))}" == `{a: 1, b: 2}`
  expect "{newer.decode(older.mask(["*", "-b"]).trim(source))}" == `{a: 1, c: 3}`
  expect "{newer.decode(older.mask(["**", "-*"]).trim(source))}" == `{}`
}
