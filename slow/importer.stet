// A program that makes every call and relies on every promise. importer.sh releases it from a
// project of its own, so add each new `pub` function here.

must only panic explicitly

import fieldmask { Fields, Mask, Schema, Value }

fn make_every_call(take fields: Fields, value: Value, paths: [Str], path: Str) -> Value? {
  claim never panics except ["deep recursion", "deep values"]
  claim terminates

  schema = Schema.new(fields)
  listing = schema.encode(value)
  schema.check(listing)
  mask = schema.mask(paths).combine(schema.mask([])).intersect(schema.mask(["*"]))
  var buffer = List.filled(mask.trimmed_size(listing), u8(0))
  _ = mask.trim_into(listing, edit buffer)
  _ = schema.decode(buffer)
  _ = mask.rest()
  var updated = List.filled(mask.updated_size(listing, buffer), u8(0))
  _ = mask.update_into(listing, buffer, edit updated)
  schema.get(mask.update(updated, mask.trim(listing)), path)
}

fn rely_on_every_promise(paths: [Str], other: Mask, listing: [u8], path: Str) -> List<u8> {
  claim if succeeds { result.size <= listing.size }

  schema = Schema.hotel()
  schema.check(listing)
  mask = schema.mask(paths)

  // Citing a promise makes a release prove it. Put these back if `stet prove --prune` removes them.
  proof fieldmask.valid_listings_stay_valid(mask, listing)
  proof fieldmask.the_size_is_exact(mask, listing)
  proof fieldmask.selected_fields_are_unchanged(mask, listing)
  proof fieldmask.selected_fields_read_as_they_did(mask, listing, path)
  proof fieldmask.only_kept_fields_are_present(mask, listing)
  proof fieldmask.other_fields_leave_no_trace(mask, listing, listing)
  proof fieldmask.masks_in_turn_match_their_intersection(mask, other, listing)
  proof fieldmask.excluded_paths_are_gone(schema, paths, listing)
  proof fieldmask.included_paths_are_unchanged(schema, paths, listing)
  proof fieldmask.other_fields_stay_as_stored(mask, listing, listing)
  proof fieldmask.selected_fields_come_from_the_changes(mask, listing, listing)
  proof fieldmask.other_changes_leave_no_trace(mask, listing, listing, listing)
  proof fieldmask.updated_listings_stay_valid(mask, listing, listing)
  proof fieldmask.kept_fields_stay_only_if_needed(mask, listing, listing)
  proof fieldmask.updates_undo_trimming(mask, listing, [0, 5, 0, 0, 0])
  proof fieldmask.excluded_paths_stay_as_stored(schema, paths, listing, listing)
  proof fieldmask.unknown_fields_stay_as_stored(mask, listing, listing)
  proof fieldmask.removed_items_leave_nothing_excluded(mask, listing, listing)
  proof fieldmask.no_value_is_in_both_trims(mask, listing)
  proof fieldmask.the_rest_has_what_is_missing(mask, listing)
  proof fieldmask.whole_fields_stay_as_stored(mask, listing, listing)
  proof fieldmask.the_rest_completes_a_trim(mask, listing)
  mask.trim(listing)
}

fn main() {
  id = make_every_call([("id", :int)], :record([("id", :int(7))]), ["id"], "id")
  trimmed = rely_on_every_promise(["id"], Schema.hotel().mask(["*"]), [0, 5, 0, 0, 0], "id")
  Console.print("{id else panic("the id was selected")} {trimmed.size}")
}
