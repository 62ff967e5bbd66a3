import fieldmask { Damaged, NoRoom, Schema }
import ../demo/sample

fn listing() -> List<u8> { Schema.hotel().encode(sample.hotel(7)) }

fn trim(paths: Str) -> List<u8> { Schema.hotel().mask(paths.words().list()).trim(listing()) }

fn trimmed(paths: Str) -> Text { "{Schema.hotel().decode(trim(paths))}" }

test "a map gets a hotel's price and position" {
  expect trimmed("price position")
    == `{price: {amount: 12900, currency: "EUR"}, position: {latitude: 38.7139, longitude: -9.1334}}`
}

test "a trimmed listing, worked by hand" {
  expect trim("price.currency") == concat([
    [0, 13, 0, 0, 0, 13, 0, 0, 0, 30, 0, 0, 0],
    [0, 13, 0, 0, 0, 13, 0, 0, 0, 17, 0, 0, 0],
    [4, 'E', 'U', 'R'],
  ])
}

test "wildcards go through lists and records" {
  expect trimmed("rooms.*.sleeps") == "\{rooms: [\{sleeps: 2}, \{sleeps: 3}]}"
  expect trimmed("*.name") == `{supplier: {name: "Tejo Beds"}}`
  expect trimmed("**.score") == `{reviews: [{score: 10}, {score: 9}]}`
  expect trim(each("*", "**")) == listing()
}

test "an item of a list keeps its position" {
  expect trimmed("amenities.1") == `{amenities: [_, "terrace"]}`
  expect trimmed("amenities -amenities.1") == `{amenities: ["wifi", _, "breakfast"]}`
  expect trimmed("rooms.*.sleeps rooms.1.name")
    == `{rooms: [{sleeps: 2}, {name: "Room 1", sleeps: 3}]}`
}

test "a table on the way to a selected field stays, even if it's left empty" {
  expect trimmed("address.postcode") == `{address: {}}`
  expect trimmed("amenities.99") == `{amenities: []}`
  expect trimmed("supplier -supplier.*") == `{supplier: {}}`
}

test "an exclusion beats an inclusion, however exact that is" {
  paths =
    each("id supplier.email -supplier", "-supplier supplier.email id", "id supplier -supplier.**")
  expect trimmed(paths) == `{id: 7}`
}

test "with no inclusion, the result is an empty listing" {
  expect trim(each("", "-supplier", "* -*", "* -**")) == [0, 5, 0, 0, 0]
}

test "excluded bytes are gone" {
  expect listing().contains(".example")
  expect not trim("* -**.email").contains(".example")
}

test "a buffer that's too small is refused, and bytes after the result are left alone" {
  mask = Schema.hotel().mask(["id", "rooms.*.name", "supplier.name"])
  source = listing()
  expected = mask.trim(source)
  expect mask.trimmed_size(source) == expected.size
  for size in 0..expected.size {
    var small = List.filled(size, u8(0))
    expect mask.trim_into(source, edit small) fails NoRoom {}
  }

  var buffer = List.filled(expected.size + 2, u8(0xaa))
  expect mask.trim_into(source, edit buffer) == expected.size
  expect buffer == expected + [0xaa, 0xaa]
}

test "damage is reported in a table that's rebuilt, and copied in one that's moved" {
  var damaged = listing()
  price_at = Int(damaged.load_le32(5))
  damaged[price_at + 5] = 0

  schema = Schema.hotel()
  expect schema.mask(["price.amount"]).trim(damaged) fails Damaged {
    at: price_at,
    damage: :bad_offsets,
  }

  expect schema.check(schema.mask(["price"]).trim(damaged)) fails Damaged {
    damage: :bad_offsets,
    ..,
  }

  expect schema.mask(["id"]).trim(damaged) == trim("id")
  expect schema.mask(["*"]).trim(damaged[..100]) fails Damaged { at: 0, damage: :bad_offsets }
}

test "a field from a later schema is kept only with the whole of its record" {
  older = Schema.new([("a", :int), ("b", :int)])
  newer = Schema.new([("a", :int), ("b", :int), ("c", :int)])
  source = newer.encode(:record([("a", :int(1)), ("b", :int(2)), ("c", :int(3))]))
  expect "{newer.decode(older.mask(["a", "b"]).trim(source))}" == `{a: 1, b: 2}`
  expect "{newer.decode(older.mask(["*", "-b"]).trim(source))}" == `{a: 1, c: 3}`
  expect "{newer.decode(older.mask(["**", "-*"]).trim(source))}" == `{}`
}
