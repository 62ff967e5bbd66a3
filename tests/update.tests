import fieldmask { Damaged, DamagedInput, Mask, Schema, Value }

fn mask(paths: Str) -> Mask { Schema.hotel().mask(paths.words().list()) }

fn listing(take fields: List<(Text, Value)>) -> List<u8> { Schema.hotel().encode(:record(fields)) }

fn price(amount: Int? = none, currency: Text? = none) -> (Text, Value) {
  var fields = List<(Text, Value)>()
  if amount is some(cents) { fields.push(("amount", :int(cents))) }
  if currency is some(code) { fields.push(("currency", :text(code))) }
  ("price", :record(fields))
}

fn tejo() -> List<u8> {
  listing([("id", :int(7)), price(12_900, "EUR"), ("name", :text("Tejo"))])
}

// Where the values of `tejo` start.
const price_at = 30
const name_at = 56

fn without_last_byte(bytes: [u8]) -> List<u8> { copy bytes[..bytes.size - 1] }

fn expect_refusal(by: Mask, stored: [u8], changes: [u8], failure: DamagedInput) {
  expect by.updated_size(stored, changes) fails DamagedInput(found) and found == failure
}

test "an update's size is known in advance" {
  changes = listing([("id", :int(8)), price(9_900, "USD"), ("stars", :int(4))])
  expect mask("price.amount stars").updated_size(tejo(), changes) == 74
  expect mask("*").updated_size(tejo(), listing([])) == 5
}

test "the changes are checked in full, even where the mask doesn't look" {
  var bad_name = tejo()
  bad_name[name_at + 1] = 255
  bad_text = Damaged { at: name_at, damage: :bad_contents }
  expect_refusal(mask("price"), tejo(), bad_name, :changes(bad_text))

  later = Schema.new([
    ("id", :int),
    ("price", :record([("amount", :int), ("currency", :text), ("tax", :int)])),
  ])
  taxed = later.encode(:record([("price", :record([("tax", :int(6))]))]))
  unknown = Damaged { at: 13, damage: :unknown_field }
  expect_refusal(mask(each("price", "id")), tejo(), taxed, :changes(unknown))
}

test "a failure says which input is damaged, and names the changes if both are" {
  (cut, damaged) = (without_last_byte(tejo()), Damaged { at: 0, damage: :bad_offsets })
  expect_refusal(mask("price"), cut, listing([price(9_900)]), :stored(damaged))
  expect_refusal(mask("price"), cut, without_last_byte(listing([price(9_900)])), :changes(damaged))
}

test "no bytes at all aren't an empty listing" {
  damaged = Damaged { at: 0, damage: :wrong_type }
  expect_refusal(mask("price"), [], tejo(), :stored(damaged))
  expect_refusal(mask("price"), tejo(), [], :changes(damaged))
}

test "a stored table that has to be rebuilt is checked, whether or not the changes have it" {
  var stored = tejo()
  stored[price_at + 5] = 0
  damaged = Damaged { at: price_at, damage: :bad_offsets }
  expect_refusal(mask("price.amount"), stored, each(tejo(), listing([])), :stored(damaged))
  expect mask(each("price", "name")).updated_size(stored, tejo()) == stored.size
}
