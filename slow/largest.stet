// Trims and updates the largest listing that the format allows. It needs 8 GiB of memory, so it is
// run by hand.

import fieldmask { Mask, ResultTooLarge, Schema, Value }

const largest = 0xffff_ffff

// The table's header, the two texts, and the tag of the bytes.
const overhead = 17 + 7 + 5 + 1

fn confirm(holds: Bool, what: Str) {
  if not holds { panic("it's not true that {what}") }
}

fn listing_of_size(size: Size) -> Value {
  var fields: List<(Text, Value)> = [("first", :text("secret")), ("last", :text("tail"))]
  fields.push(("video", :bytes(List.filled(size - overhead, u8(7)))))
  :record(fields)
}

fn is_too_large(schema: Schema, size: Size) -> Bool {
  _ = schema.encode(listing_of_size(size)) catch :too_large { return true }
  false
}

fn count_refusals(mask: Mask, stored: [u8], changes: [u8]) -> Int {
  var refusals = 0, buffer = List.filled(100, u8(0))
  _ = mask.updated_size(stored, changes) catch ResultTooLarge(_) { refusals += 1 }
  _ = mask.update(stored, changes) catch ResultTooLarge(_) { refusals += 1 }
  _ = mask.update_into(stored, changes, edit buffer) catch ResultTooLarge(_) { refusals += 1 }
  refusals
}

fn update_largest(schema: Schema, listing: [u8]) {
  first = schema.mask(["first"])
  longer = schema.encode(:record([("first", :text("secrets"))]))
  confirm(count_refusals(first, listing, longer) == 3, "an update to one byte more is refused")
  confirm(count_refusals(schema.mask(["*", "-first"]), longer, listing) == 3, "from either input")

  updated = first.update(listing, schema.encode(:record([("first", :text("public"))])))
  schema.check(updated)
  confirm(updated.size == largest, "an update can be as large as can be")
  confirm(schema.get(updated, "first") == :text("public"), "the first field is changed")
  confirm(schema.get(updated, "last") == :text("tail"), "the last field stays")
}

fn main() {
  schema = Schema.new([("first", :text), ("video", :bytes), ("last", :text)])
  confirm(is_too_large(schema, largest + 1), "one byte more is refused")

  listing = schema.encode(listing_of_size(largest))
  confirm(listing.size == largest, "the listing is as large as can be")
  confirm(schema.mask(["*"]).trim(listing) == listing, "all of it can be kept")
  update_largest(schema, listing)
  confirm(schema.mask([]).rest().trim(listing) == listing, "all of it is the rest of nothing")
  confirm(schema.mask(["last"]).rest().trimmed_size(listing) == largest - 9, "or of one field")

  trimmed = schema.mask(["*", "-first"]).trim(listing)
  schema.check(trimmed)
  confirm(trimmed.size == largest - 7, "only the first field is gone")
  confirm(schema.get(trimmed, "last") == :text("tail"), "the last field reads as it did")
  confirm(schema.mask(["last"]).trim(listing).size == 17 + 5, "the video can be dropped")
}
