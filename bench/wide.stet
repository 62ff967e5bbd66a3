// Encodes wide records, and fails if the built package is slow about it.

import fieldmask { Schema, Value }
import ./requests { numbered_fields }

const most_time = 10s

fn flag(number: Int) -> (Text, Value) { ("has_{number.zero_pad(4)}", :bool(number % 3 == 0)) }

fn listing(flags: [Int]) -> Value {
  :record([("id", :int(7)), ("amenities", :record(flags.map(flag)))])
}

// Encodes a listing 10,000 times. It has to have the bytes that its flags have in order.
fn time_encoding(what: Str, schema: Schema, flags: [Int]) {
  (value, expected) = (listing(flags), schema.encode(listing(flags.sorted())))
  start = Clock.monotonic()
  for _ in 0..10_000 {
    if schema.encode(value) != expected { panic("the order of fields changed the bytes") }
    if Clock.monotonic() - start > most_time { panic("encoding {what} took over {most_time}") }
  }

  Console.print("{what}: {Clock.monotonic() - start}")
}

fn main() {
  schema =
    Schema.new([("id", :int), ("amenities", :record(numbered_fields("has_", 4, 2_000, :bool)))])
  all = List.filled_by(2_000, number => number)
  if schema.encode(listing(all)).size != 12_027 { panic("the listing's size changed") }

  time_encoding("every flag in order", schema, all)
  time_encoding("the last flag first", schema, [1_999] + all[..1_999])
  time_encoding("every flag in reverse", schema, all.reversed())
  time_encoding("the even flags", schema, all.filter(number => number % 2 == 0))
}
