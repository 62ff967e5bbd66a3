// Makes requests that could take gigabytes, and fails if the built package uses more than 100 MB or
// 2 seconds for one. With a seed, it makes random ones. A process's peak can't be reset, so each
// seed needs a run of its own. A random list that's too large is also tried in other orders. With
// `wide`, the schema is random too, and has many fields or long names.
//
//   memory [SEED [wide]]

import fieldmask { BadPath, DifferentSchemas, Mask, Schema, Shape, TooLarge }
import random { Rng }
import runtime
import tasks
import unix { Process }
import ./requests { compile, fifty_records, numbered, numbered_fields, replies }

const most_bytes = 100_000_000
const most_time = 2s

data Usage { time: Duration, peak_bytes: Int }

fn usage() -> Usage {
  :ok(user, system, peak_bytes) = Process.resource_usage() else panic("the usage can be read")
  Usage { time: 1us * (user + system), peak_bytes }
}

fn bytes_in_use() -> Int {
  _ = tasks.sleep(15ms)  // The runtime's figure is a sample, which may be 10 ms old.
  runtime.read(:memory) else panic("a native program knows its memory")
}

// Returns the call's mask, or none if it's too large.
fn within_limit(
  what: Str,
  call: fn() -> Mask fails BadPath | DifferentSchemas | TooLarge,
) -> Mask? {
  (given, before) = (bytes_in_use(), usage())
  mask = some(call()) catch TooLarge(_) { none }
  after = usage()
  (bytes, time) = (after.peak_bytes - given, after.time - before.time)
  Console.print("{what}: {time}, and a peak of {bytes / 1_000_000} MB more than was in use")
  if (after.peak_bytes > before.peak_bytes and bytes > most_bytes) or time > most_time {
    panic("a call went over the limit")
  }

  mask
}

fn try_known_requests() {
  hotel = Schema.hotel()
  _ = within_limit("1,000 paths", () => compile(hotel, numbered("**.N.**.amount", 1_000)))
  _ = within_limit("2,000 paths", () => compile(hotel, numbered("**.N.**.amount", 2_000)))
  exclusions = numbered("-**.N.**.amount", 1_000) + ["*"]
  _ = within_limit("1,000 exclusions", () => compile(hotel, exclusions))
  deep = replies(14)
  _ = within_limit("one path into replies", () => deep.mask(["**.1.text"]))

  names = compile(hotel, numbered("rooms.N.name", 3_000))
  amounts = compile(hotel, numbered("rooms.*.rates.N.price.amount", 3_000))
  prices = compile(hotel, numbered("rooms.N.rates.*.price", 3_000))
  _ = within_limit("combining", () => names.combine(amounts))
  _ = within_limit("intersecting", () => prices.intersect(amounts))

  for count in [250, 400] {
    rates = compile(hotel, numbered("rooms.*.rates.N0.price.amount", count))
    both = compile(hotel, numbered("rooms.N.name", count)).combine(rates)
    _ = within_limit("the rest of {count} rates in {count} rooms", () => both.rest())
  }
}

// These hold little memory, but could work for minutes or years.
fn try_slow_requests() {
  (hotel, deep) = (Schema.hotel(), replies(40))
  _ = within_limit("a search that finds nothing", () => deep.mask(["**.1.txet"]) catch BadPath(_) {
    deep.mask([])
  })

  rates = compile(hotel, List.filled_by(60_000, number => "rooms.*.rates.{2 * number}"))
  rooms = compile(hotel, numbered("rooms.N.rates.999999", 60_000))
  _ = within_limit("an intersection that keeps little", () => rates.intersect(rooms))
}

fn nested_lists(depth: Size) -> Schema {
  var shape = Shape.record([("text", :text)])
  for _ in 0..depth { shape = :list(shape) }

  Schema.new([("lists", shape)])
}

// In these it isn't the mask that's large, but what's needed on the way to it.
fn try_long_requests() {
  (hotel, deep) = (Schema.hotel(), nested_lists(100_000))
  _ = within_limit("a path with many states", () => deep.mask(["**.*.".repeat(10_000) + "text"]))
  _ = within_limit("a path that goes deep", () => deep.mask(["**.text"]))
  deepest = nested_lists(19_990).mask(["**.text"])
  _ = within_limit("the rest of a deep mask", () => deepest.rest())

  many = List.filled(5_000_000, "-**")
  _ = within_limit("5,000,000 paths", () => hotel.mask(many))

  // The second is malformed, and a BadPath would hold a copy of it.
  for word in ["*.", "??"] {
    long = word.repeat(60_000_000) + "id"
    _ = within_limit("a path of 120 MB", () => hotel.mask([long]))
  }
}

// In these the mask is tiny, and the time goes on finding names.
fn try_wide_requests() {
  (groups, flat) = (fifty_records(), Schema.new(numbered_fields("f", 5, 30_000, :int)))
  _ = within_limit("a name in 50 records", () => groups.mask(List.filled(100_000, "*.g00_0001")))
  _ = within_limit("the last of 30,000 fields", () => flat.mask(List.filled(100_000, "f29999")))
}

// Shuffling scatters the records in memory, so that each has to be waited for.
fn try_scattered_schema() {
  prefix = "record_".repeat(7)
  var records = numbered_fields(prefix, 6, 1_000_000, :record([("y", :int)])), rng = random.new(1)
  records.push(("last", :record([("x", :int)])))
  rng.shuffle(edit records)
  scattered = Schema.new(records)
  paths: List<Text> = ["*.x", "-**.x", "**.{prefix}000000"]
  for path in paths {
    _ = within_limit(
      "{path} in a million records",
      () => compile(scattered, List.filled(100, path)),
    )
  }
}

// A schema, with forms of path that match in it. Each N and M stands for a position.
data World { schema: Schema, patterns: List<Str> }

fn random_world(edit rng: Rng) -> World {
  if rng.chance(0.5) {
    patterns = "**.N.**.amount **.N.**.currency **.N.name **.N.* rooms.N.name rooms.N.rates.M.name"
    return World { schema: Schema.hotel(), patterns: patterns.words().list() }
  }

  patterns = "**.N.text **.N.**.M.text replies.N.**.text *.*.*.N.text replies.N.replies.M"
  World { schema: replies(rng.between(2, 12)), patterns: patterns.words().list() }
}

// From one path to thousands, with each order of magnitude as likely.
fn random_paths(edit rng: Rng, world: World) -> List<Text> {
  patterns = List.filled_by(1 + rng.below(3), _ => {
    pattern = rng.choice(world.patterns) else panic("a world has patterns")
    if rng.chance(0.4) { "-{pattern}" } else { Text(pattern) }
  })

  count = Size(1 + rng.below(1 << rng.below(15)))
  paths = List.filled_by(count, number => {
    pattern = patterns[rng.below(patterns.size)]
    pattern.replace("N", "{rng.below(3 * count)}").replace("M", "{number}")
  })

  if rng.chance(0.3) { paths + ["*"] } else { paths }
}

fn try_random_requests(seed: u64) {
  var rng = random.new(seed)
  world = random_world(edit rng)
  (first, second) = (random_paths(edit rng, world), random_paths(edit rng, world))
  a = within_limit("seed {seed}, first paths", () => compile(world.schema, first))
    else return try_orders_at_the_limit(world, first, edit rng)
  _ = within_limit("seed {seed}, the rest", () => a.rest())
  b = within_limit("seed {seed}, second paths", () => compile(world.schema, second)) else return
  _ = within_limit("seed {seed}, combining", () => a.combine(b))
  _ = within_limit("seed {seed}, intersecting", () => a.intersect(b))
}

fn is_accepted(world: World, paths: [Text]) -> Bool {
  _ = compile(world.schema, paths) catch TooLarge(_) { return false }
  true
}

// Finds a list that's accepted but wouldn't be with one more path, and tries both in other orders.
fn try_orders_at_the_limit(world: World, paths: [Text], edit rng: Rng) {
  var accepted: Size = 0, refused = paths.size
  while accepted + 1 < refused {
    middle = (accepted + refused) / 2
    if is_accepted(world, paths[..middle]) { accepted = middle } else { refused = middle }
  }

  for count in [accepted, refused] {
    var shuffled = copy paths[..count]
    rng.shuffle(edit shuffled)
    if is_accepted(world, shuffled) != (count == accepted) { panic("the order of paths mattered") }
  }
}

// From 1 up to 2^bits, and often one of those two.
fn magnitude(edit rng: Rng, bits: Int) -> Size { 1 << rng.between(-3, bits + 3).clamp(0, bits) }

// Repeats a path to one field of a record of records, by any mix of names and wildcards. The names
// differ only at the end, which makes them as slow to tell apart as they can be.
fn try_wide_request(seed: u64) {
  var rng = random.new(seed)
  prefix = "n".repeat(magnitude(edit rng, 15))
  most_fields = min(1 << 18, (1 << 25) / prefix.size)
  inner = min(magnitude(edit rng, 15), most_fields)
  outer = min(magnitude(edit rng, 15), most_fields / inner)
  record = Shape.record(numbered_fields(prefix, 5, inner, :int))
  schema = Schema.new(numbered_fields(prefix, 5, outer, record))

  (first, second) = ("{prefix}{(outer - 1).zero_pad(5)}", "{prefix}{rng.below(inner).zero_pad(5)}")
  starts: List<Text> = [first, "*", "**", "**.*", "**.{first}"]
  is_exclusion = rng.chance(0.3)
  path = "{if is_exclusion { "-" } else { "" }}{starts[rng.below(starts.size)]}.{second}"
  paths = List.filled(min(magnitude(edit rng, 17), 30_000_000 / path.size), path[..])
  what = "seed {seed}, {paths.size} paths into {outer} by {inner} names of {second.size} bytes"
  mask = within_limit(what, () => schema.mask(paths)) else return

  listing = schema.encode(:record([(first, :record([(second, :int(1))]))]))
  if (mask.trim(listing) == listing) == is_exclusion { panic("the mask is wrong") }
}

fn main() {
  (seed, is_wide) = (Env.args().first()?.to_u64(), Env.args().size > 1)

  // If the package's limit breaks, this stops the test before it hurts the machine.
  tasks.isolated(limits: tasks.Limits { cpu: :total(30s), memory: 600_000_000 }, () => {
    if seed is some(given) {
      if is_wide { try_wide_request(given) } else { try_random_requests(given) }
    } else {
      try_known_requests()
      try_slow_requests()
      try_long_requests()
      try_wide_requests()
    }
  })

  // A schema that's made in an isolated task doesn't stay scattered.
  if seed is none { try_scattered_schema() }
}
