// Trims and updates a listing with 100,000 reviews, by a few paths and by thousands.

import fieldmask { CannotRemoveItem, Mask, Schema }
import ../demo/sample

const reviews = 100_000

fn confirm(holds: Bool, what: Str) {
  if not holds { panic("it's not true that {what}") }
}

fn is_refused(mask: Mask, stored: [u8], changes: [u8]) -> Bool {
  _ = mask.update(stored, changes) catch CannotRemoveItem(_) { return true }
  false
}

fn main() {
  schema = Schema.hotel()
  listing = schema.encode(sample.hotel(1, rooms: 1_000, photos: 1_000, reviews: reviews))
  public = schema.mask(["*", "-**.email"])
  trimmed = public.trim(listing)
  schema.check(trimmed)
  confirm(not trimmed.contains(".example"), "the addresses are gone")
  last_author = "reviews.{reviews - 1}.author"
  confirm(schema.get(trimmed, last_author) == :text("Guest {reviews - 1}"), "the last review stays")

  paths = List.filled_by(reviews / 10, number => "reviews.{10 * number}")
  sampled = schema.mask(paths.map(path => path[..]))
  both = public.intersect(sampled).trim(listing)
  schema.check(both)
  confirm(both == sampled.trim(trimmed), "two masks in turn match their intersection")
  confirm(schema.get(both, "reviews.99990.score") == :int(8), "a named review stays")
  confirm(schema.get(both, "reviews.99989") is none, "the others are gone")

  confirm(public.update(listing, trimmed) == listing, "the trimmed copy can be put back")
  empty = schema.encode(:record([]))
  confirm(is_refused(public.intersect(sampled), listing, empty), "no review leaves its address")
  all_but_last = schema.mask(["*", "-reviews.{reviews - 1}"]).trim(listing)
  confirm(is_refused(public, listing, all_but_last), "nor does the last one")
  blank_reviews = sampled.intersect(schema.mask(["reviews", "-reviews.*.*"])).trim(listing)
  emptied = public.intersect(sampled).update(listing, blank_reviews)
  schema.check(emptied)
  confirm(schema.get(emptied, "reviews.99990.score") is none, "a named review's score is removed")
  confirm(schema.get(emptied, "reviews.99990.email") is not none, "its address stays")
  confirm(public.intersect(sampled).update(emptied, both) == listing, "the rest can be put back")

  missing = sampled.rest().trim(listing)
  confirm(schema.get(missing, "reviews.99990") is none, "a named review isn't in the mask's rest")
  confirm(sampled.rest().update(sampled.trim(listing), missing) == listing, "the two trims join up")
  confirm(not public.rest().trim(listing).contains(".example"), "no rest has the addresses")
}
