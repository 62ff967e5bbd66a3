// Made-up listings, for the demo, the tests and the benchmark.

import fieldmask { Value }

pub fn hotel(id: Int, rooms: Size = 2, photos: Size = 3, reviews: Size = 2) -> Value {
  :record([
    ("id", :int(id)),
    ("name", :text("Hotel Miradouro {id}")),
    ("price", euros(12_900)),
    ("position", :record([("latitude", :float(38.7139)), ("longitude", :float(-9.1334))])),
    ("stars", :int(4)),
    ("address", :record([("street", :text("Rua da Graça {id}")), ("city", :text("Lisboa"))])),
    ("description", :text("A tiled town house above the river. ".repeat(20))),
    ("amenities", :list([:text("wifi"), :text("terrace"), :text("breakfast")])),
    ("photos", list_of(photos, photo)),
    ("rooms", list_of(rooms, room)),
    ("reviews", list_of(reviews, review)),
    ("supplier", :record([("name", :text("Tejo Beds")), ("email", :text("desk@tejo.example"))])),
  ])
}

fn room(number: Int) -> Value {
  :record([
    ("name", :text("Room {number}")),
    ("sleeps", :int(2 + number % 3)),
    ("description", :text("It has a balcony and a deep bath. ".repeat(5))),
    ("photos", list_of(3, photo)),
    ("rates", list_of(2, rate)),
  ])
}

fn rate(number: Int) -> Value {
  :record([
    ("name", :text(if number == 0 { "Saver" } else { "Flexible" })),
    ("price", euros(12_900 + 2_000 * number)),
    ("refundable", :bool(number > 0)),
    ("supplier_cost", euros(9_750)),
  ])
}

fn photo(number: Int) -> Value {
  :record([
    ("url", :text("/photos/{number}.jpg")),
    ("caption", :text("View {number}")),
    ("width", :int(1600)),
    ("height", :int(1200)),
    ("preview", :bytes(List.filled(200, u8.wrap(number)))),
  ])
}

fn review(number: Int) -> Value {
  :record([
    ("author", :text("Guest {number}")),
    ("score", :int(10 - number % 4)),
    ("text", :text("The stairs are steep, and the view is worth it. ".repeat(4))),
    ("email", :text("guest{number}@mail.example")),
  ])
}

fn euros(cents: Int) -> Value {
  :record([("amount", :int(cents)), ("currency", :text("EUR"))])
}

fn list_of(count: Size, item: fn(Int) -> Value) -> Value {
  :list(List.filled_by(count, number => some(item(number))))
}
