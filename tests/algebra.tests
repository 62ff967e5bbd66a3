import fieldmask { DifferentSchemas, Fields, Schema, Shape, Value }
import ./helpers { listing, mask, sample_listing, shown, trimmed }

test "a combined mask has the fields of both" {
  expect trimmed(mask("id price.amount").combine(mask("price.currency stars")), sample_listing())
    == `{id: 7, price: {amount: 12900, currency: "EUR"}, stars: 4}`
}

test "an intersection has the fields that both keep" {
  common = mask("id price rooms.1").intersect(mask("price.amount stars rooms.*.sleeps"))
  expect trimmed(common, sample_listing()) == `{price: {amount: 12900}, rooms: [_, {sleeps: 3}]}`
}

test "another mask can't bring back an excluded field" {
  policy = mask("-**.email")
  request = mask("supplier supplier.email")
  expected = `{supplier: {name: "Tejo Beds"}}`
  expect trimmed(policy.combine(request), sample_listing()) == expected
  expect trimmed(request.combine(policy), sample_listing()) == expected
  expect trimmed(policy.intersect(request).combine(request), sample_listing()) == expected
}

test "an exclusion survives when its mask is combined with the record that holds the field" {
  supplier = Value.record([("name", :text("Beds")), ("email", :text("b@mail.example"))])
  source = listing([("id", :int(7)), ("supplier", supplier)])
  left = mask("* -supplier.email").combine(mask("supplier")).trim(source)
  expect shown(left) == `{id: 7, supplier: {name: "Beds"}}`
}

test "masks that share a table but no field in it leave it empty, in turn or at once" {
  (first, second) = (mask("position.latitude"), mask("position.longitude"))
  expect second.trim(first.trim(sample_listing())) == first.intersect(second).trim(sample_listing())
  expect trimmed(first.intersect(second), sample_listing()) == `{position: {}}`
}

test "masks for different schemas don't mix" {
  other = Schema.new([("price", :int), ("id", :int)]).mask(["id"])
  expect mask("id").combine(other) fails DifferentSchemas {}
  expect mask("id").intersect(other) fails DifferentSchemas {}
}

test "schemas that were made separately mix only if they have the same fields" {
  fields: Fields = [("id", :int), ("name", :text)]
  (first, second) = (Schema.new(fields), Schema.new(fields))
  source = first.encode(:record([("id", :int(7)), ("name", :text("Tejo"))]))
  (id, name) = (first.mask(["id"]), second.mask(["name"]))
  expect id.combine(name).trim(source) == source
  expect "{first.decode(id.intersect(name).trim(source))}" == `{}`

  later_name = Schema.new(fields + [("stars", Shape.int)]).mask(["name"])
  expect id.combine(later_name) fails DifferentSchemas {}
  expect id.intersect(later_name) fails DifferentSchemas {}
}
