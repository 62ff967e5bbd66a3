// Makes requests that would take gigabytes, and measures what the built package really uses. They
// all run in one process, so memory that an earlier call left with the allocator counts too.

import fieldmask { Fields, Mask, Schema, Shape }
import tasks
import unix { Process }

const most_bytes = 100_000_000
const most_time = 2s

data Usage { time: Duration, peak_bytes: Int }

fn usage() -> Usage {
  :ok(user, system, peak_bytes) = Process.resource_usage() else panic("the usage can be read")
  Usage { time: 1us * (user + system), peak_bytes }
}

// Returns the call's mask, or none if it was refused.
fn within_limit<E>(what: Str, call: fn() -> Mask fails E) -> Mask? {
  before = usage()
  mask = some(call()) catch _ { none }
  after = usage()
  time = after.time - before.time
  if after.peak_bytes > most_bytes or time > most_time {
    Log.line("{what} took {after.peak_bytes / 1_000_000} MB and {time}")
    panic("a call went over the limit")
  }

  mask
}

// The paths that put each number below `count` in place of the N.
fn numbered(pattern: Str, count: Size) -> List<Text> {
  List.filled_by(count, number => pattern.replace("N", "{number}"))
}

fn compile(schema: Schema, paths: [Text]) -> Mask { schema.mask(paths.map(path => path[..])) }

fn replies(depth: Size) -> Schema {
  var fields: Fields = [("text", :text)]
  for _ in 0..depth {
    fields = [("text", :text), ("replies", :list(Shape.record(fields)))]
  }

  Schema.new(fields)
}

fn try_known_requests() {
  hotel = Schema.hotel()
  _ = within_limit("1,000 paths", () => compile(hotel, numbered("**.N.**.amount", 1_000)))
  _ = within_limit("2,000 paths", () => compile(hotel, numbered("**.N.**.amount", 2_000)))
  exclusions = numbered("-**.N.**.amount", 1_000) + ["*"]
  _ = within_limit("1,000 exclusions", () => compile(hotel, exclusions))
  _ = within_limit("one path into replies", () => replies(14).mask(["**.1.text"]))

  names = compile(hotel, numbered("rooms.N.name", 3_000))
  amounts = compile(hotel, numbered("rooms.*.rates.N.price.amount", 3_000))
  prices = compile(hotel, numbered("rooms.N.rates.*.price", 3_000))
  _ = within_limit("combining", () => names.combine(amounts))
  _ = within_limit("intersecting", () => prices.intersect(amounts))
}

fn main() {
  // If the package's limit breaks, this stops the test before it hurts the machine.
  tasks.set_process_memory_limit(2_000_000_000)
  try_known_requests()
}
