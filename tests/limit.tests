// Which masks are too large. test/memory.sh measures what the calls really use.

import fieldmask { Mask, Schema, TooLarge, Value }
import random
import ./helpers { listing, trimmed }
import ./limits/requests { compile, fifty_records, numbered, numbered_fields, replies }

fn hotel_mask(paths: [Text]) -> Mask { compile(Schema.hotel(), paths) }

fn twin_room() -> List<u8> {
  price = Value.record([("amount", :int(9_900)), ("currency", :text("EUR"))])
  rate = Value.record([("name", :text("Flex")), ("price", price)])
  listing([
    ("id", :int(7)),
    ("price", :record([("amount", :int(12_900))])),
    ("rooms", :list([:record([("name", :text("Twin")), ("rates", :list([rate]))])])),
  ])
}

test "positions that multiply in nested lists are refused, unless they're few" {
  expect hotel_mask(numbered("**.N.**.amount", 2_000)) fails TooLarge {}
  expect hotel_mask(numbered("-**.N.**.amount", 1_000) + ["*"]) fails TooLarge {}
  expect trimmed(hotel_mask(numbered("**.N.**.amount", 100)), twin_room())
    == `{rooms: [{rates: [{price: {amount: 9900}}]}]}`
  expect trimmed(hotel_mask(numbered("-**.N.**.amount", 100) + ["*"]), twin_room())
    == `{id: 7, price: {amount: 12900}, rooms: [{name: "Twin", rates: [{name: "Flex", price: {currency: "EUR"}}]}]}`
}

fn is_accepted(paths: [Text]) -> Bool {
  _ = hotel_mask(paths) catch TooLarge(_) { return false }
  true
}

test "the order of paths doesn't decide whether they're too large" {
  // Each costly path would cost nothing if it were first merged with its cheap neighbor.
  (costly, cheap) = each(("**.N.**.amount", "*"), ("-**.N.**.amount", "-rooms"))
  paths = numbered(costly, 1_024).flat_map(path => [path, Text(cheap)])
  var shuffled = copy paths, rng = random.new(1)
  rng.shuffle(edit shuffled)
  outcomes = [paths, paths.reversed(), paths.sorted(), shuffled].map(order => is_accepted(order))
  expect outcomes.all(outcome => outcome == outcomes[0])
}

test "cheap masks may be too large to merge, and are left as they were" {
  names = hotel_mask(numbered("rooms.N.name", 3_000))
  amounts = hotel_mask(numbered("rooms.*.rates.N.price.amount", 3_000))
  prices = hotel_mask(numbered("rooms.N.rates.*.price", 3_000))
  expect names.combine(amounts) fails TooLarge {}
  expect amounts.combine(names) fails TooLarge {}
  expect prices.intersect(amounts) fails TooLarge {}
  expect amounts.intersect(prices) fails TooLarge {}
  expect trimmed(names, twin_room()) == `{rooms: [{name: "Twin"}]}`
}

test "a mask's rest may be too large, and the mask is left as it was" {
  // The rest needs runs for the gaps around each rate, each price and each amount.
  names = hotel_mask(numbered("rooms.N.name", 400))
  both = names.combine(hotel_mask(numbered("rooms.*.rates.N0.price.amount", 400)))
  expect both.rest() fails TooLarge {}
  expect trimmed(both, twin_room()) == `{rooms: [{name: "Twin", rates: [{price: {amount: 9900}}]}]}`
}

test "on a deep schema, one position is too many" {
  expect replies(14).mask(["**.1.text"]) fails TooLarge {}
  expect replies(14).mask(["**.text"]) succeeds
}

test "a path may have 100,000 bytes" {
  expect hotel_mask(["**.".repeat(33_332) + "name"]) succeeds
  expect hotel_mask(["**.".repeat(33_332) + "price"]) fails TooLarge {}
}

test "10,000 positions in one list are accepted" {
  reviews = [(9, "a"), (8, "b"), (7, "c")].map(((score, text)) => {
    some(Value.record([("score", :int(score)), ("text", :text(text))]))
  })

  even = hotel_mask(List.filled_by(10_000, number => "reviews.{2 * number}.text"))
  expect trimmed(even, listing([("reviews", :list(reviews))]))
    == `{reviews: [{text: "a"}, _, {text: "c"}]}`
  expect trimmed(even.rest(), listing([("reviews", :list(reviews))]))
    == `{reviews: [{score: 9}, {score: 8, text: "b"}, {score: 7}]}`
}

test "20 rates in each of 100 rooms are accepted, and a misspelling among them is named" {
  paths = List.filled_by(2_000, number => "rooms.{number / 20}.rates.{number % 20}.price")
  expect trimmed(hotel_mask(paths), twin_room())
    == `{rooms: [{rates: [{price: {amount: 9900, currency: "EUR"}}]}]}`
  expect hotel_mask(paths + ["-suplier"]) fails :matches_nothing("-suplier")
}

// These split the rooms and their rates at every position, and leave each rate in many pieces.
fn costliest_hundred() -> List<Text> {
  positions = List.filled_by(96, number => "-**.{2 * number + 1}.**.name")
  positions + ["-**.currency", "-**.caption", "-**.height", "*"]
}

test "any 100 paths are accepted, in one list or spread over masks" {
  paths = costliest_hundred()
  expected = `{id: 7, price: {amount: 12900}, rooms: [{name: "Twin", rates: [{name: "Flex", price: {amount: 9900}}]}]}`
  expect trimmed(hotel_mask(paths), twin_room()) == expected
  expect hotel_mask(paths).rest() succeeds

  cut = each(1, 50, 96)
  (first, second) = (hotel_mask(paths[..cut]), hotel_mask(paths[cut..]))
  expect trimmed(first.combine(second), twin_room()) == expected
  expect trimmed(first.intersect(second).combine(hotel_mask(["*"])), twin_room()) == expected
}

test "10,000 paths into one list are accepted, however much of each item they describe" {
  form = each(
    "-**.rooms.N.**.currency",
    "**.rooms.N.**.name",
    "-**.N.*.currency",
    "**.N.price",
    "**.N.text",
  )
  positions = List.filled_by(9_995, number => form.replace("N", "{2 * number + 1}"))
  others: List<Text> = [
    "-**.currency",
    "-**.caption",
    "-**.height",
    "-**.sleeps",
    each("*", "**.amount"),
  ]
  expect hotel_mask(positions + others) succeeds
}

test "on a schema of 100,000 fields, a wildcard is accepted, and so is each name in a record" {
  schema = fifty_records()
  source = schema.encode(:record([
    ("g00", :record([("g00_0000", :int(1)), ("g00_0001", :int(2))])),
    ("g49", :record([("g49_0000", :int(3)), ("g49_1999", :int(4))])),
  ]))
  expect "{schema.decode(schema.mask(["*.g00_0001"]).trim(source))}" == `{g00: {g00_0001: 2}}`

  each_name = compile(schema, List.filled_by(2_000, number => "g49.g49_{number.zero_pad(4)}"))
  expect "{schema.decode(each_name.trim(source))}" == `{g49: {g49_0000: 3, g49_1999: 4}}`
}

test "the order of paths doesn't decide whether finding their names is too much work" {
  schema = Schema.new(numbered_fields("f", 4, 5_000, :int))
  (count, is_too_large) = each((9_000, false), (11_000, true))
  paths = List.filled(count, Text("f4999")) + List.filled(1_000, Text("f0000"))
  for order in [paths, paths.reversed()] {
    if is_too_large {
      expect compile(schema, order) fails TooLarge {}
    } else {
      expect compile(schema, order) succeeds
    }
  }
}
