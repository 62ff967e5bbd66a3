// Times a travel site's traffic: 10,000 listings are checked, and then 100,000 requests each
// compile a mask and trim some of them.
//
//   traffic [LISTINGS [verify]]
//
// The times go to the log, and a digest of the results is printed. With `verify`, the digest covers
// every byte, so that two builds can be compared.

import fieldmask { Schema }
import random
import ./listings

const request_count = 100_000

table Page | listing_count: Int | paths: Str {
  map      | 200                | "id price position"
  search   | 25                 | "id name price stars address.city photos.0.url rooms.*.rates.0.price reviews.*.score"
  detail   | 1                  | "* -**.preview -reviews.*.author"
}

type Digest { covers_every_byte: Bool, value: u64 = 0 }

fn Digest.add(edit self, result: [u8]) {
  @value = @value *% 31 +% u64(result.size + result[result.size - 1])
  if @covers_every_byte {
    for byte in result { @value = @value *% 31 +% u64(byte) }
  }
}

fn main() {
  arguments = Env.args()
  listing_count = arguments.first()?.to_int() else 10_000
  var rng = random.new(1), digest = Digest { covers_every_byte: arguments.size > 1 }

  schema = Schema.hotel()
  var stored = List<List<u8>>(), encoding = 0s
  for id in 0..listing_count {
    hotel = listings.hotel(edit rng, id)
    before = Clock.monotonic()
    stored.push(schema.encode(hotel))
    encoding += Clock.monotonic() - before
  }

  Log.line("encode: {encoding.ms()} ms, for {stored.sum(listing => listing.size)} bytes")

  start = Clock.monotonic()
  for listing in stored { schema.check(listing) }
  Log.line("check: {(Clock.monotonic() - start).ms()} ms")

  private = schema.mask(["-supplier", "-**.supplier_cost", "-**.email"])
  partner = schema.mask(["*", "-reviews.*.text"])
  paths = Page.all.map(page => page.paths.words().list())
  var buffer = List.filled(stored.map(listing => listing.size).max() else 0, u8(0))
  var compiling = [0s; 3], as_new_bytes = [0s; 3], into_buffer = [0s; 3]
  for _ in 0..request_count {
    kind = rng.below(3)
    began = Clock.monotonic()
    var mask = schema.mask(paths[kind]).combine(private)
    if rng.below(4) == 0 { mask = mask.intersect(partner) }
    compiled = Clock.monotonic()
    compiling[kind] += compiled - began

    if rng.below(2) == 0 {
      for _ in 0..Page.all[kind].listing_count {
        digest.add(mask.trim(stored[rng.below(stored.size)]))
      }

      as_new_bytes[kind] += Clock.monotonic() - compiled
    } else {
      for _ in 0..Page.all[kind].listing_count {
        size = mask.trim_into(stored[rng.below(stored.size)], edit buffer)
        digest.add(buffer[..size])
      }

      into_buffer[kind] += Clock.monotonic() - compiled
    }
  }

  for kind, page in Page.all {
    trims = "trim {as_new_bytes[kind].ms()} ms, trim_into {into_buffer[kind].ms()} ms"
    Log.line("{page.name}: compile {compiling[kind].ms()} ms, {trims}")
  }

  Log.line("checks and requests: {(Clock.monotonic() - start).ms()} ms")
  Console.print("{digest.value}")
}
