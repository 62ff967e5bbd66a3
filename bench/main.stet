// Times masks on 10,000 listings of about 20 KB, which is more than a processor's cache holds, and
// on 10 that stay in it.

import fieldmask { Schema }
import extra/timing
import ../demo/sample

const masks: List<(Text, Text)> = [
  ("map", "id price position"),
  ("search", "id name price stars address.city photos.0.url rooms.*.rates.0.price"),
  ("detail", "* -supplier -**.supplier_cost -**.email"),
  ("everything", "*"),
]

// Each updates the listings from one listing's trimmed copy.
const updates: List<(Text, Text)> = [
  ("new price", "price.amount"),
  ("manager's edit", "* -supplier -**.supplier_cost -**.email"),
]

fn main() {
  schema = Schema.hotel()
  for count in [10, 10_000] {
    listings = List.filled_by(
      count,
      id => schema.encode(sample.hotel(id, rooms: 6, photos: 20, reviews: 20)),
    )
    inputs = timing.inputs(listings)
    compiled = masks.map(((name, paths)) => (name, schema.mask(paths.words().list())))
    edits = updates.map(((name, paths)) => {
      mask = schema.mask(paths.words().list())
      (name, mask, mask.trim(listings[0]))
    })

    var buffer = List.filled(2 * listings[0].size, u8(0))
    report = timing.run(timing.Options { rounds: 20 }, (edit bench) => {
      for (name, mask) in compiled {
        bench.time("{name}, trim", inputs, listing => mask.trim(listing))
        bench.time("{name}, trim_into", inputs, listing => mask.trim_into(listing, edit buffer))
      }

      for (name, mask, changes) in edits {
        bench.time("{name}, update", inputs, listing => mask.update(listing, changes))
        bench.time(
          "{name}, update_into",
          inputs,
          listing => mask.update_into(listing, changes, edit buffer),
        )
      }

      bench.time("check", inputs, listing => schema.check(listing))
      bench.time("decode and encode", inputs, listing => schema.encode(schema.decode(listing)))
    })

    Console.print("{count} listings of {listings[0].size} bytes\n{report.text()}")
  }
}
