// Made-up listings of uneven size, about 30 KB on average, with one field in twenty absent.

import fieldmask { Value }
import random { Rng }

const words = """
  the room was quiet and clean with a view of river old town breakfast staff friendly small bed
  large terrace near station we would stay again stairs steep garden pool warm noisy street good
  value for money walk to beach from hotel lovely helpful shower parking café Zürich très
  """

const vocabulary: List<Text> = words.words().map(word => Text(word))

pub fn hotel(edit rng: Rng, id: Int) -> Value {
  record(edit rng, [
    ("id", :int(id)),
    ("price", money(edit rng)),
    (
      "position",
      record(edit rng, [("latitude", :float(rng.float())), ("longitude", :float(rng.float()))]),
    ),
    ("name", prose(edit rng, 10, 40)),
    ("stars", :int(rng.between(1, 5))),
    ("address", address(edit rng)),
    ("description", prose(edit rng, 200, 1_500)),
    ("amenities", list(edit rng, 3, 20, (edit source) => prose(edit source, 4, 16))),
    ("photos", list(edit rng, 5, 50, photo)),
    ("rooms", list(edit rng, 1, 12, room)),
    ("reviews", list(edit rng, 0, 100, review)),
    ("supplier", supplier(edit rng)),
  ])
}

fn address(edit rng: Rng) -> Value {
  record(edit rng, [
    ("street", prose(edit rng, 10, 30)),
    ("city", prose(edit rng, 4, 14)),
    ("postcode", :text("{rng.between(1_000, 99_999)}")),
    ("country", :text("PT")),
  ])
}

fn photo(edit rng: Rng) -> Value {
  record(edit rng, [
    ("url", :text("https://photos.example/{rng.next()}.jpg")),
    ("caption", prose(edit rng, 5, 60)),
    ("width", :int(rng.between(640, 4_000))),
    ("height", :int(rng.between(480, 3_000))),
    ("preview", :bytes(rng.bytes(rng.between(60, 340)))),
  ])
}

fn room(edit rng: Rng) -> Value {
  record(edit rng, [
    ("name", prose(edit rng, 8, 30)),
    ("sleeps", :int(rng.between(1, 6))),
    ("description", prose(edit rng, 50, 400)),
    ("photos", list(edit rng, 0, 5, photo)),
    ("rates", list(edit rng, 1, 4, rate)),
  ])
}

fn rate(edit rng: Rng) -> Value {
  record(edit rng, [
    ("name", prose(edit rng, 5, 20)),
    ("price", money(edit rng)),
    ("refundable", :bool(rng.chance(0.5))),
    ("supplier_cost", money(edit rng)),
  ])
}

fn review(edit rng: Rng) -> Value {
  record(edit rng, [
    ("author", prose(edit rng, 4, 20)),
    ("score", :int(rng.between(1, 10))),
    ("text", prose(edit rng, 20, 480)),
    ("email", email(edit rng)),
  ])
}

fn supplier(edit rng: Rng) -> Value {
  record(edit rng, [
    ("name", prose(edit rng, 8, 24)),
    ("email", email(edit rng)),
    ("commission", :float(rng.float())),
  ])
}

fn money(edit rng: Rng) -> Value {
  record(edit rng, [("amount", :int(rng.between(3_000, 90_000))), ("currency", :text("EUR"))])
}

fn email(edit rng: Rng) -> Value { :text("guest{rng.below(1_000_000)}@mail.example") }

fn prose(edit rng: Rng, shortest: Int, longest: Int) -> Value {
  size = rng.between(shortest, longest)
  var text = ""
  while text.size < size {
    if not text.is_empty() { text.push(' ') }
    text.add(vocabulary[rng.below(vocabulary.size)])
  }

  :text(text)
}

fn record(edit rng: Rng, take fields: List<(Text, Value)>) -> Value {
  :record(fields.into_filtered(_ => rng.below(20) > 0))
}

fn list(edit rng: Rng, fewest: Int, most: Int, item: fn(edit Rng) -> Value) -> Value {
  :list(List.filled_by(rng.between(fewest, most), _ => some(item(edit rng))))
}
