// Trims one hotel for a map and for a detail page. Any arguments are paths for a mask of your own:
//
//   demo name 'rooms.*.rates.0' -rooms.1

import fieldmask { Mask, Schema }
import ./sample

fn show(title: Str, mask: Mask, listing: [u8]) {
  trimmed = mask.trim(listing)
  Console.print("{title}: {trimmed.size} of {listing.size} bytes")
  Console.print("  {Schema.hotel().decode(trimmed)}")
}

fn main() {
  schema = Schema.hotel()
  listing = schema.encode(sample.hotel(7))

  // Whatever this is combined with, these fields stay out.
  private = schema.mask(["-supplier", "-**.supplier_cost", "-**.email"])

  paths = Env.args().map(argument => argument.utf8_lossy())
  if not paths.is_empty() {
    show("Yours", schema.mask(paths.map(path => path[..])).combine(private), listing)
    return
  }

  map = schema.mask(["id", "price", "position"])
  detail =
    schema.mask(["name", "price", "photos.0.url", "rooms.*.name", "rooms.*.rates"]).combine(private)
  show("Map", map, listing)
  show("Detail page", detail, listing)
  show("On both", map.intersect(detail), listing)
}
