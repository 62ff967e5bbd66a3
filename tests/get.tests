import fieldmask { Damaged, Schema, Value }
import ./helpers { sample_listing }

fn get(path: Str) -> Value? { Schema.hotel().get(sample_listing(), path) }

test "a field is read by its path" {
  expect get("id") == :int(7)
  expect get("position.longitude") == :float(-9.1334)
  expect get("rooms.1.rates.1.price")
    == :record([("amount", :int(14_900)), ("currency", :text("EUR"))])
}

test "an absent field is none, as is everything in it" {
  expect get("address.postcode") is none
  expect get("rooms.2") is none and get("rooms.2.name") is none
}

test "a bad path is refused, even where the listing has nothing" {
  expect get("rooms.9.nmae") fails :matches_nothing(_)
  expect get(each("rooms.name", "price.0", "id.id")) fails :matches_nothing(_)
  expect get(each("rooms.*", "**.name")) fails :has_wildcard(_)
  expect get(each("", "-id", "price..amount")) fails :malformed(_)
}

test "a damaged table on the way is reported" {
  cut = copy sample_listing()[..100]
  expect Schema.hotel().get(cut, "id") fails Damaged { at: 0, damage: :bad_offsets }
}
