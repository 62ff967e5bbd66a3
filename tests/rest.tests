import fieldmask { Schema, Value }
import ./helpers { listing, mask, shown, trimmed }

fn full_hotel() -> List<u8> {
  first_review = Value.record([("score", :int(9)), ("text", :text("a"))])
  listing([
    ("id", :int(7)),
    ("price", :record([("amount", :int(12_900)), ("currency", :text("EUR"))])),
    ("name", :text("Tejo")),
    ("amenities", :list([:text("pool"), :text("spa"), :text("bar")])),
    ("reviews", :list([first_review, :record([("score", :int(8))])])),
  ])
}

// Parts of `full_hotel`, as they're shown.
const price = `price: {amount: 12900, currency: "EUR"}`
const amenities = `amenities: ["pool", "spa", "bar"]`
const reviews = `reviews: [{score: 9, text: "a"}, {score: 8}]`

test "the rest has the fields that a mask leaves out, and the mask stays as it was" {
  map = mask("id price")
  expect trimmed(map.rest(), full_hotel()) == "\{name: \"Tejo\", {amenities}, {reviews}}"
  expect map.rest().trimmed_size(full_hotel()) == 147
  expect trimmed(map, full_hotel()) == "\{id: 7, {price}}"
}

test "what's kept in part is in the rest too, field by field" {
  expect trimmed(mask("price.amount reviews.*.score").rest(), full_hotel())
    == `{id: 7, price: {currency: "EUR"}, name: "Tejo", amenities: ["pool", "spa", "bar"], reviews: [{text: "a"}, {}]}`
}

test "everything and nothing are each other's rest" {
  expect mask("*").rest().trim(full_hotel()) == [0, 5, 0, 0, 0]
  expect mask("").rest().trim(full_hotel()) == full_hotel()
}

test "a final * makes a record whole, and naming all its fields doesn't" {
  others = "name: \"Tejo\", {amenities}, {reviews}"
  expect trimmed(mask("price.*").rest(), full_hotel()) == "\{id: 7, {others}}"
  expect trimmed(mask("price.amount price.currency").rest(), full_hotel())
    == "\{id: 7, price: \{}, {others}}"
}

test "items keep their positions in the rest" {
  expect trimmed(mask("amenities.0 amenities.2").rest(), full_hotel())
    == "\{id: 7, {price}, name: \"Tejo\", amenities: [_, \"spa\"], {reviews}}"

  far = mask(each("amenities.4000000000", "amenities.4294967295")).rest()
  expect far.trim(full_hotel()) == full_hotel()
  expect far.update(listing([]), full_hotel()) == full_hotel()
}

test "a combined mask has a rest, which can be intersected" {
  rest = mask("id price").combine(mask("reviews.*.score")).rest()
  expect trimmed(rest.intersect(mask("name price reviews")), full_hotel())
    == `{name: "Tejo", reviews: [{text: "a"}, {}]}`
}

test "combining brings back what the first mask keeps, and so does a second rest" {
  expect trimmed(mask("id price").rest().combine(mask("id")), full_hotel())
    == "\{id: 7, name: \"Tejo\", {amenities}, {reviews}}"
  expect trimmed(mask("id price.amount").rest().rest(), full_hotel())
    == `{id: 7, price: {amount: 12900}}`
}

test "a record that's kept with nothing in it is whole in the rest" {
  empty = mask("price.amount").intersect(mask("price.currency"))
  expect trimmed(empty, full_hotel()) == `{price: {}}`
  expect empty.rest().trim(full_hotel()) == full_hotel()
  expect trimmed(empty.rest().rest(), full_hotel()) == `{}`
}

test "an update by the rest puts the two trims together" {
  first = mask("price.amount reviews.*.score")
  expect first.rest().update(first.trim(full_hotel()), first.rest().trim(full_hotel()))
    == full_hotel()
}

test "an update by the rest leaves the first mask's fields alone" {
  changes = listing([("id", :int(8)), ("name", :text("Douro"))])
  expect shown(mask("id price").rest().update(full_hotel(), changes))
    == "\{id: 7, {price}, name: \"Douro\"}"
}

fn with_secrets(secret: Str) -> List<u8> {
  listing([
    ("id", :int(7)),
    ("name", :text("Tejo")),
    ("reviews", :list([:record([("score", :int(9)), ("email", :text(secret))])])),
    ("supplier", :record([("name", :text(secret))])),
  ])
}

test "the rest doesn't give away what the mask excludes, whatever it's combined with" {
  (source, private) = (with_secrets("secret"), mask("-supplier -**.email"))
  map = each(
    mask("id -supplier -**.email"),
    mask("id").combine(private),
    mask("id").intersect(mask("*").combine(private)),
  )

  expect trimmed(map.rest(), source) == `{name: "Tejo", reviews: [{score: 9}]}`
  expect trimmed(map.rest().combine(mask("*")), source)
    == `{id: 7, name: "Tejo", reviews: [{score: 9}]}`
  expect trimmed(map.rest().rest(), source) == `{id: 7, reviews: [{}]}`
  expect map.rest().update(source, with_secrets("forged")) == source
}

test "a later schema's field is in the rest, unless its record is whole in the mask" {
  earlier = Schema.new([("price", :record([("amount", :int)]))])
  later = Schema.new([("price", :record([("amount", :int), ("tax", :int)]))])
  source = later.encode(:record([("price", :record([("amount", :int(5)), ("tax", :int(1))]))]))
  expect "{later.decode(earlier.mask(["price.amount"]).rest().trim(source))}" == `{price: {tax: 1}}`
  expect "{later.decode(earlier.mask(["price.*"]).rest().trim(source))}" == `{}`
}

test "what an exclusion cuts into is kept in part, so it stays in the rest" {
  source = with_secrets("secret")
  expect trimmed(mask("* -supplier").rest(), source) == `{}`
  expect trimmed(mask("* -supplier.*").rest(), source) == `{supplier: {}}`
  expect trimmed(mask("* -**.email").rest(), source) == `{reviews: [{}], supplier: {}}`
}

test "trims of two versions of a listing pair an old amount with a new currency" {
  page = listing([("price", :record([("amount", :int(12_900))]))])
  newer = listing([("price", :record([("amount", :int(20_000)), ("currency", :text("JPY"))]))])
  click = mask("price.amount").rest()
  expect shown(click.update(page, click.trim(newer))) == `{price: {amount: 12900, currency: "JPY"}}`
}
