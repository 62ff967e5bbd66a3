import fieldmask { Damaged, Mask, NoRoom, Schema, Shape, Value }
import ../src/hotel
import ./helpers { expect_refusal, listing, mask, sample_listing, shown }
import ./limits/requests

fn price(amount: Int? = none, currency: Text? = none) -> (Text, Value) {
  var fields = List<(Text, Value)>()
  if amount is some(cents) { fields.push(("amount", :int(cents))) }
  if currency is some(code) { fields.push(("currency", :text(code))) }
  ("price", :record(fields))
}

fn small_hotel() -> List<u8> {
  listing([("id", :int(7)), price(12_900, "EUR"), ("name", :text("Tejo"))])
}

// Where the values of `small_hotel` start.
const price_at = 30
const name_at = 56

fn without_last_byte(bytes: [u8]) -> List<u8> { copy bytes[..bytes.size - 1] }

fn review(score: Int? = none, text: Text? = none, email: Text? = none) -> Value {
  var fields = List<(Text, Value)>()
  if score is some(points) { fields.push(("score", :int(points))) }
  if text is some(words) { fields.push(("text", :text(words))) }
  if email is some(address) { fields.push(("email", :text(address))) }
  :record(fields)
}

fn amenities(names: Str) -> List<u8> {
  listing([("amenities", :list(names.words().map(name => some(Value.text(name)))))])
}

// The result as text, once all three calls have agreed on it.
fn updated(by: Mask, stored: [u8], changes: [u8]) -> Text {
  result = by.update(stored, changes)
  expect by.updated_size(stored, changes) == result.size

  var buffer = List.filled(result.size + 40, u8(0xaa))
  expect by.update_into(stored, changes, edit buffer) == result.size
  expect buffer == result + List.filled(40, u8(0xaa))
  shown(result)
}

test "the mask's fields come from the changes, and the others stay as stored" {
  changes = listing([("id", :int(8)), price(9_900, "USD"), ("stars", :int(4))])
  by = mask("price.amount stars")
  expect updated(by, small_hotel(), changes)
    == `{id: 7, price: {amount: 9900, currency: "EUR"}, name: "Tejo", stars: 4}`
  expect by.updated_size(small_hotel(), changes) == 74

  var buffer = List.filled(74, u8(0))
  expect by.update_into(small_hotel(), changes, edit buffer) == 74
  expect by.update_into(small_hotel(), changes, edit buffer[..each(0..74)]) fails NoRoom {}
}

test "a field that's absent from the changes is removed" {
  expect updated(mask("price"), small_hotel(), listing([price(9_900)]))
    == `{id: 7, price: {amount: 9900}, name: "Tejo"}`
  expect updated(mask("price.amount"), small_hotel(), listing([]))
    == `{id: 7, price: {currency: "EUR"}, name: "Tejo"}`
  expect updated(mask(each("price", "price.amount price.currency")), small_hotel(), listing([]))
    == `{id: 7, name: "Tejo"}`
}

test "the listing itself stays, even if it's left empty" {
  expect mask("*").updated_size(small_hotel(), listing([])) == 5
  expect updated(mask("*"), small_hotel(), listing([])) == `{}`
}

test "a record that's kept in part is there if the changes have it" {
  changes = listing([price(currency: "USD")])
  expect updated(mask("price.amount"), listing([("id", :int(7))]), changes) == `{id: 7, price: {}}`
  expect updated(mask("price.amount"), listing([price()]), listing([])) == `{}`
  expect mask("-price").update(small_hotel(), changes) == small_hotel()
}

test "an excluded field stays at its position, so its item has to stay too" {
  by = mask("reviews").combine(mask("-**.email"))
  stored = listing([
    (
      "reviews",
      :list([
        review(9, email: "a@mail.example"),
        review(8),
        review(7, email: "c@mail.example"),
        review(6),
      ]),
    ),
  ])
  changes = listing([("reviews", :list([review(1, email: "x@mail.example")]))])
  expect_refusal(by, stored, changes, :cannot_remove)
  expect_refusal(by, stored, listing([]), :cannot_remove)

  both = listing([("reviews", :list([review(1, email: "x@mail.example"), none, review()]))])
  expect updated(by, stored, both)
    == `{reviews: [{score: 1, email: "a@mail.example"}, _, {email: "c@mail.example"}]}`
  expect by.updated_size(stored, both) == 147
}

test "a list grows with absent items in the gap, and ends at its last present item" {
  (stored, changes) = (amenities("pool"), amenities("a b c spa"))
  by = mask("amenities.3")
  expect updated(by, stored, changes) == `{amenities: ["pool", _, _, "spa"]}`
  expect by.update(by.update(stored, changes), listing([])) == stored
  expect mask("amenities.4000000000").update(stored, changes) == stored
}

test "a detail page adds its fields to those that the map fetched" {
  whole = listing([
    ("id", :int(7)),
    price(12_900),
    ("name", :text("Tejo")),
    ("reviews", :list([review(9, "a"), review(text: "b")])),
  ])
  (map, detail) = (mask("id price"), mask("name reviews.*.score"))
  expect updated(detail, map.trim(whole), detail.trim(whole))
    == `{id: 7, price: {amount: 12900}, name: "Tejo", reviews: [{score: 9}, {}]}`
  expect detail.update(map.trim(whole), detail.trim(whole)) == map.combine(detail).trim(whole)
}

test "a manager can't overwrite the commission" {
  editable = mask("*").intersect(mask("* -supplier.commission"))
  stored = listing([("supplier", :record([("commission", :float(0.25))]))])
  changes = listing([("supplier", :record([("name", :text("Us")), ("commission", :float(0.0))]))])
  expect updated(editable, stored, changes) == `{supplier: {name: "Us", commission: 0.25}}`
  expect updated(editable, listing([]), changes) == `{supplier: {name: "Us"}}`
  expect editable.update(stored, listing([])) == stored
}

test "a trimmed copy can be put back, or stored in an empty listing" {
  whole = sample_listing()
  by = mask(each("*", "-id", "price", "rooms.1.rates.*.price.amount", "* -supplier -**.email"))
  expect by.update(whole, by.trim(whole)) == whole
  expect by.update(listing([]), whole) == by.trim(whole)
}

test "the changes are checked in full, even where the mask doesn't look" {
  var bad_name = small_hotel()
  bad_name[name_at + 1] = 255
  bad_text = Damaged { at: name_at, damage: :bad_contents }
  expect_refusal(mask("price"), small_hotel(), bad_name, :damaged_changes(bad_text))

  later = Schema.new([
    ("id", :int),
    ("price", :record([("amount", :int), ("currency", :text), ("tax", :int)])),
  ])
  taxed = later.encode(:record([("price", :record([("tax", :int(6))]))]))
  unknown = Damaged { at: 13, damage: :unknown_field }
  expect_refusal(mask(each("price", "id")), small_hotel(), taxed, :damaged_changes(unknown))
}

test "a failure says which input is damaged, and names the changes if both are" {
  (cut, damaged) = (without_last_byte(small_hotel()), Damaged { at: 0, damage: :bad_offsets })
  expect_refusal(mask("price"), cut, listing([price(9_900)]), :damaged_stored(damaged))
  expect_refusal(
    mask("price"),
    cut,
    without_last_byte(listing([price(9_900)])),
    :damaged_changes(damaged),
  )
}

test "no bytes at all aren't an empty listing" {
  damaged = Damaged { at: 0, damage: :wrong_type }
  expect_refusal(mask("price"), [], small_hotel(), :damaged_stored(damaged))
  expect_refusal(mask("price"), small_hotel(), [], :damaged_changes(damaged))
}

test "a stored table that's kept is checked, whether or not the changes have it" {
  var stored = small_hotel()
  stored[price_at + 5] = 0
  damaged = Damaged { at: price_at, damage: :bad_offsets }
  by = mask(each("price.amount", "price"))
  expect_refusal(by, stored, each(small_hotel(), listing([])), :damaged_stored(damaged))
  expect mask("name").updated_size(stored, small_hotel()) == stored.size
}

test "damage inside a stored block is copied" {
  var stored = small_hotel()
  var expected = listing([("id", :int(7)), price(9_900), ("name", :text("Tejo"))])
  stored[name_at + 1] = 255
  expected[expected.size - 4] = 255
  expect mask("price").update(stored, listing([price(9_900)])) == expected
}

test "a stored field from a later schema stays, and is refused if trimming would keep it" {
  older = Schema.new([("a", :int), ("b", :int)])
  newer = Schema.new([("a", :int), ("b", :int), ("c", :int)])
  stored = newer.encode(:record([("a", :int(1)), ("b", :int(2)), ("c", :int(3))]))
  changes = older.encode(:record([("a", :int(4))]))
  expect "{newer.decode(older.mask(["a", "b"]).update(stored, changes))}" == `{a: 4, c: 3}`
  unknown = Damaged { at: 0, damage: :unknown_field }
  expect_refusal(older.mask(["*", "-b"]), stored, changes, :damaged_stored(unknown))
}

// Each level has to look below itself to learn whether it stays, and that mustn't multiply.
test "one stored field holds a deep thread of replies in place" {
  depth = 40
  schema = requests.replies(depth)
  var thread = Value.record([("text", :text("last"))]), left = thread
  for _ in 0..depth {
    thread = :record([("text", :text("a")), ("replies", :list([thread, :record([])]))])
    left = :record([("replies", :list([left]))])
  }

  // This keeps each text but the deepest, and the empty reply beside that one.
  texts = List.filled_by(depth, level => "{"replies.*.".repeat(level)}text")
  by = requests.compile(schema, texts + ["{"replies.*.".repeat(depth - 1)}replies.1"])
  expect by.update(schema.encode(thread), listing([])) == schema.encode(left)

  excluding = schema.mask(["**.text", "-{"replies.0.".repeat(depth)}text"])
  expect_refusal(excluding, schema.encode(thread), listing([]), :cannot_remove)
}

fn guest(author: Text, email: Text? = none) -> Value {
  var fields: List<(Text, Value)> = [("author", :text(author))]
  if email is some(address) { fields.push(("email", :text(address))) }
  :record(fields)
}

fn reviewed(take reviews: List<Value?>) -> List<u8> {
  listing([("id", :int(7)), ("reviews", :list(reviews))])
}

fn ann_and_bob() -> List<u8> { reviewed([guest("Ann", "ann@x"), guest("Bob", "bob@x")]) }

const managers_paths = "* -supplier.commission -**.email"

test "a review can't be removed from under its guest's address" {
  changes = each(
    reviewed([guest("Ann")]),
    reviewed([none, guest("Bob")]),
    reviewed([guest("Bob")]),
    listing([("id", :int(7))]),
  )

  expect_refusal(mask(managers_paths), ann_and_bob(), changes, :cannot_remove)
}

test "damage in either input is reported before an item that can't be removed" {
  (by, changes) = (mask(managers_paths), reviewed([guest("Ann")]))
  cut = Damaged { at: 0, damage: :bad_offsets }
  expect_refusal(by, ann_and_bob(), without_last_byte(changes), :damaged_changes(cut))

  // The supplier is the last 5 bytes, and comes after the review that the changes lack.
  var stored = listing([("reviews", :list([guest("Ann", "ann@x")])), ("supplier", :record([]))])
  at = stored.size - 5
  stored[at] = 9
  expect_refusal(by, stored, listing([]), :damaged_stored(Damaged { at, damage: :wrong_type }))
  whole_supplier = mask("* -reviews.*.email")
  expect_refusal(
    whole_supplier,
    stored,
    listing([]),
    :damaged_stored(Damaged { at, damage: :wrong_type }),
  )
}

test "moving a review looks like an edit, so the addresses stay at their positions" {
  expect updated(mask(managers_paths), ann_and_bob(), reviewed([guest("Bob"), review()]))
    == `{id: 7, reviews: [{author: "Bob", email: "ann@x"}, {email: "bob@x"}]}`
}

test "the changes may lack an item with no excluded field, or a record that isn't an item" {
  stored = listing([
    ("id", :int(7)),
    ("reviews", :list([guest("Ann", "ann@x"), guest("Bob")])),
    ("supplier", :record([("name", :text("Tejo")), ("commission", :float(0.25))])),
  ])
  expect updated(mask(managers_paths), stored, reviewed([guest("Ann")]))
    == `{id: 7, reviews: [{author: "Ann", email: "ann@x"}], supplier: {commission: 0.25}}`
}

fn emptied(paths: Str) -> Text { updated(mask(paths), ann_and_bob(), listing([])) }

test "only an item that's kept in part, and has an excluded field, can't be removed" {
  (ann, bob) = (`{author: "Ann", email: "ann@x"}`, `{author: "Bob", email: "bob@x"}`)
  expect emptied("reviews.1") == "\{id: 7, reviews: [{ann}]}"
  expect emptied("reviews.*.email") == `{id: 7, reviews: [{author: "Ann"}, {author: "Bob"}]}`
  expect emptied("id -**.email") == "\{reviews: [{ann}, {bob}]}"
  expect emptied("reviews -reviews.1") == "\{id: 7, reviews: [_, {bob}]}"
  expect_refusal(mask("reviews.*.author -**.email"), ann_and_bob(), listing([]), :cannot_remove)
}

test "an excluded field counts at any depth, but not in a list that the mask doesn't keep" {
  rate = Value.record([("supplier_cost", :record([("amount", :int(80))]))])
  room = Value.record([("name", :text("Twin")), ("rates", :list([rate]))])
  stored = listing([("rooms", :list([room]))])
  for paths in ["rooms -**.supplier_cost", "rooms -rooms.0.rates.0", "rooms.*.name -**.rates"] {
    expect_refusal(mask(paths), stored, listing([]), :cannot_remove)
  }

  expect updated(mask("rooms.*.name -**.supplier_cost"), stored, listing([]))
    == `{rooms: [{rates: [{supplier_cost: {amount: 80}}]}]}`
}

// The hotel schema, with a tax at the end of its price and a motto at the end of the listing.
fn later_schema() -> Schema {
  var fields = hotel.fields + [("motto", Shape.text)]
  fields[1].1 = :record([("amount", :int), ("currency", :text), ("tax", :int)])
  Schema.new(fields)
}

fn cheaper() -> List<u8> { listing([("id", :int(8)), price(9_900)]) }

test "an update that would replace a later schema's field is refused" {
  taxed = Value.record([("amount", :int(12_900)), ("currency", :text("EUR")), ("tax", :int(900))])
  stored = later_schema().encode(:record([("id", :int(7)), ("price", taxed)]))
  by = each(mask("price"), mask("price.*"), mask(managers_paths), mask("price.amount").rest())
  expect_refusal(by, stored, cheaper(), :damaged_stored(Damaged { at: 22, damage: :unknown_field }))

  expect "{later_schema().decode(mask("price.amount").update(stored, cheaper()))}"
    == `{id: 7, price: {amount: 9900, currency: "EUR", tax: 900}}`
  expect "{later_schema().decode(mask("id").update(stored, cheaper()))}"
    == `{id: 8, price: {amount: 12900, currency: "EUR", tax: 900}}`
}

test "an update that would replace a later schema's field of the listing itself is refused" {
  stored = later_schema().encode(:record([("id", :int(7)), price(12_900), ("motto", :text("Hi"))]))
  unknown = Damaged { at: 0, damage: :unknown_field }
  expect_refusal(mask(managers_paths), stored, cheaper(), :damaged_stored(unknown))
  expect "{later_schema().decode(mask("price").update(stored, cheaper()))}"
    == `{id: 7, price: {amount: 9900}, motto: "Hi"}`
}

test "an update doesn't overwrite damage, and copies any that it doesn't replace" {
  var stored = listing([("id", :int(7)), ("name", :text("Tejo"))])
  var expected = listing([("id", :int(8)), ("name", :text("Tejo"))])
  (stored[31], expected[31]) = (255, 255)
  changes = listing([("id", :int(8)), ("name", :text("Douro"))])
  bad_text = Damaged { at: 30, damage: :bad_contents }
  expect Schema.hotel().check(stored) fails Damaged(found) and found == bad_text
  expect_refusal(mask("name"), stored, changes, :damaged_stored(bad_text))
  expect mask("id").update(stored, changes) == expected
}

const all_but_private = "* -id -supplier.commission -**.email"

test "short changes erase all that the mask keeps, so it has to exclude the id" {
  supplier = Value.record([("name", :text("Beds")), ("commission", :float(0.25))])
  stored = listing([("id", :int(7)), ("name", :text("Tejo")), ("supplier", supplier)])
  (by, changes) = (mask(all_but_private), listing([("id", :int(8)), price(1)]))
  expect updated(by, stored, changes) == `{id: 7, price: {amount: 1}, supplier: {commission: 0.25}}`
  expect by.updated_size(stored, changes) == 106
}

test "a review that takes the position of a removed one has no address" {
  bob = `{author: "Bob", email: "bob@x"}`
  expect emptied("reviews.0") == "\{id: 7, reviews: [_, {bob}]}"

  without_ann = mask("reviews.0").update(ann_and_bob(), listing([]))
  changes = listing([("reviews", :list([guest("Cy", "cy@x"), guest("Bob")]))])
  expect updated(mask(all_but_private), without_ann, changes)
    == "\{id: 7, reviews: [\{author: \"Cy\"}, {bob}]}"
}

test "a mask's rest removes reviews, unless the mask excludes their addresses" {
  expect updated(mask("id").rest(), ann_and_bob(), listing([])) == `{id: 7}`
  expect_refusal(mask("id -**.email").rest(), ann_and_bob(), listing([]), :cannot_remove)
}

test "of two faults in the stored listing, the one that trimming would report comes first" {
  var stored = listing([("name", :text("Tejo")), ("supplier", :record([("name", :text("Beds"))]))])
  expect stored.size == 72 and stored[54] == 'T'
  (stored[54], stored[58]) = (255, 9)

  bad_supplier = Damaged { at: 58, damage: :wrong_type }
  expect_refusal(mask("name supplier.name"), stored, listing([]), :damaged_stored(bad_supplier))
  bad_name = Damaged { at: 53, damage: :bad_contents }
  expect_refusal(mask("name supplier"), stored, listing([]), :damaged_stored(bad_name))
}

test "a NaN keeps its bytes through a trim and an update" {
  var stored = listing([("id", :int(7)), ("position", :record([("latitude", :float(1.0))]))])
  nan = u64(0xfff8_0000_0000_0123).le_bytes().list()
  at = stored.size - 8
  stored[at..].copy_from(nan)
  expect Schema.hotel().check(stored) succeeds
  expect mask("position.latitude").trim(stored).ends_with(nan)
  expect mask("id").update(stored, listing([])).ends_with(nan)
}
