// Encodes wide records, whose fields come in any order and any number, and fails if the built
// package takes too long for their width.

import fieldmask { Schema, Value }
import random { Rng }
import unix { Process }
import ./requests { numbered_fields }

// This is 10 s for 10,000 listings of 2,000 flags.
const slots_per_ms = 2_000

fn cpu_time() -> Duration {
  :ok(user, system, _) = Process.resource_usage() else panic("the usage can be read")
  1us * (user + system)
}

fn amenities(width: Size) -> Schema {
  Schema.new([("id", :int), ("amenities", :record(numbered_fields("has_", 4, width, :bool)))])
}

fn flag(number: Int) -> (Text, Value) { ("has_{number.zero_pad(4)}", :bool(number % 3 == 0)) }

fn with_flags(flags: [Int]) -> Value {
  :record([("id", :int(7)), ("amenities", :record(flags.map(flag)))])
}

// The listing has to have the bytes that it has with its flags in order.
fn time_encoding(what: Str, width: Size, flags: [Int], times: Size) {
  schema = amenities(width)
  (value, expected) = (with_flags(flags), schema.encode(with_flags(flags.sorted())))
  (start, most_time) = (cpu_time(), 1ms * (times * width / slots_per_ms))
  for _ in 0..times {
    if schema.encode(value) != expected { panic("the order of fields changed the bytes") }
    if cpu_time() - start > most_time { break }
  }

  time = cpu_time() - start
  Console.print("{what}, {flags.size} of {width} flags: {time}, of at most {most_time}")
  if time > most_time { panic("encoding took too long") }
}

fn random_flags(edit rng: Rng, width: Size) -> List<Int> {
  var flags = List.filled_by(width, number => number)
  rng.shuffle(edit flags)
  flags.truncate(max(width >> rng.below(rng.between(1, 14)), 2))
  match rng.below(4) {
    0 => flags
    1 => flags.sorted()
    2 => flags.sorted().reversed()
    else => flags[..1] + flags[1..].sorted()
  }
}

fn main() {
  all = List.filled_by(2_000, number => number)
  if amenities(2_000).encode(with_flags(all)).size != 12_027 { panic("the listing's size changed") }
  time_encoding("in order", 2_000, all, 10_000)
  time_encoding("the last first", 2_000, [1_999] + all[..1_999], 10_000)
  time_encoding("in reverse", 2_000, all.reversed(), 10_000)
  time_encoding("the even ones", 2_000, all.filter(number => number % 2 == 0), 10_000)

  for seed in 0..60 {
    var rng = random.new(u64(seed))
    width = Size(64 << rng.below(10))
    time_encoding("seed {seed}", width, random_flags(edit rng, width), 2_000_000 / width)
  }
}
