// What the package promises about trims, updates and rests, proved of the calls that a program
// makes. Each relates two calls, so none can be a claim of one. `value_at` gives a field's bytes,
// which are empty if it's absent.

part of fieldmask

// Whether the mask keeps a field with everything in it.
spec fn Mask.keeps_all_of(self, place: Place) -> Bool {
  selection.keeps_all_of(@plan.kept(), place)
}

// This is true of any values that a program has. A proof's own have no limit on their size, so a
// promise that passes paths to code has to require it, or an importer couldn't rely on the promise.
spec fn can_be_held(listing: [u8], paths: [Str]) -> Bool {
  most = Size.max_items()
  listing.size <= most and paths.size <= most and every path in paths { path.size <= most }
}

// A valid listing is never refused, and is trimmed to a valid one.
pub proof fn valid_listings_stay_valid(mask: Mask, listing: [u8]) {
  require mask.schema.check(listing) succeeds
  claim mask.trim(listing) succeeds and mask.schema.check(mask.trim(listing)) succeeds

  trim_laws.stays_valid(mask.plan.kept(), mask.schema.root.value, listing)
}

// The calculated size is the size that's written, and both calls refuse the same listings.
pub proof fn the_size_is_exact(mask: Mask, listing: [u8]) {
  claim (mask.trimmed_size(listing) succeeds) == (mask.trim(listing) succeeds)
  claim if mask.trim(listing) returns bytes { mask.trimmed_size(listing) == bytes.size }
}

// A field that's selected has the same bytes as it did, at the same place.
pub proof fn selected_fields_are_unchanged(mask: Mask, listing: [u8]) {
  claim if mask.trim(listing) returns bytes {
    every place: Place {
      not mask.keeps_all_of(place) or value_at(bytes, place) == value_at(listing, place)
    }
  }

  prove every place: Place {
    if mask.keeps_all_of(place) {
      value_at(mask.trimmed(listing), place) == value_at(listing, place)
    }
  } by {
    trim_laws.leaves_alone(mask.plan.kept(), listing, place)
  }
}

// So `get` gives the same value for it, or none if it was absent. On a valid listing, neither call
// fails.
pub proof fn selected_fields_read_as_they_did(mask: Mask, listing: [u8], path: Str) {
  require can_be_held(listing, [path])

  spec schema = mask.schema
  claim if locate(schema.root.value, path) returns found
      and mask.keeps_all_of(place_of(found.0))
      and mask.trim(listing) returns bytes {
    if schema.get(listing, path) returns before and schema.get(bytes, path) returns after {
      identical(before, after)
    }
  }

  claim if locate(schema.root.value, path) succeeds and schema.check(listing) succeeds {
    schema.get(listing, path) succeeds and schema.get(mask.trim(listing), path) succeeds
  }

  if schema.check(listing) succeeds { valid_listings_stay_valid(mask, listing) }
  if locate(schema.root.value, path) returns found
      and mask.keeps_all_of(place_of(found.0))
      and mask.trim(listing) returns bytes {
    trim_laws.leaves_alone(mask.plan.kept(), listing, place_of(found.0))
    if schema.get(listing, path) returns some(before)
        and schema.get(bytes, path) returns some(after) {
      reader.reads_one_way(found.1, value_at(listing, place_of(found.0)), before, after)
    }
  }
}

// A field is in the result just if it was in the listing and the mask keeps it.
pub proof fn only_kept_fields_are_present(mask: Mask, listing: [u8]) {
  claim if mask.trim(listing) returns bytes {
    every place: Place {
      place is :here
        or (value_at(bytes, place).size > 0)
          == (mask.keeps(place) and value_at(listing, place).size > 0)
    }
  }

  prove every place: Place {
    (value_at(mask.trimmed(listing), place).size > 0)
      == (mask.plan.has(place) and value_at(listing, place).size > 0)
  } by {
    trim_laws.keeps_or_removes(mask.plan.kept(), listing, place)
  }
}

// Nothing of a field that isn't kept shows in the result: not its bytes, its size or whether it was
// there. So two listings that differ only in such fields are trimmed to the same bytes.
pub proof fn other_fields_leave_no_trace(mask: Mask, a: [u8], b: [u8]) {
  require every place: Place {
    not mask.keeps(place) or (value_at(a, place).size == 0) == (value_at(b, place).size == 0)
  }

  require every place: Place {
    not mask.keeps_all_of(place) or value_at(a, place) == value_at(b, place)
  }

  claim if mask.trim(a) returns from_a and mask.trim(b) returns from_b { from_a == from_b }

  if mask.accepts(a) and mask.accepts(b) {
    prove every place: Place { trim_laws.agree_at(mask.plan.kept(), a, b, place) } by {
      selection.is_kept_whole(mask.plan.kept(), place)
    }

    trim_laws.ignores_other_fields(mask.plan.runs, a, b)
  }
}

// Two masks in turn give the same bytes as their intersection. On a valid listing, none of the
// three calls fails.
pub proof fn masks_in_turn_match_their_intersection(a: Mask, b: Mask, listing: [u8]) {
  claim if a.intersect(b) returns both {
    if a.trim(listing) returns first
        and b.trim(first) returns in_turn
        and both.trim(listing) returns at_once {
      in_turn == at_once
    }
  }

  claim if a.intersect(b) returns both and a.schema.check(listing) succeeds {
    b.trim(a.trim(listing)) == both.trim(listing)
  }

  if a.intersect(b) returns both {
    trim_laws.trims_in_turn(both.plan.kept(), a.plan.kept(), b.plan.kept(), listing)
    root = a.schema.root.value
    if is_valid(root, listing) {
      trim_laws.stays_valid(a.plan.kept(), root, listing)
      trim_laws.stays_valid(b.plan.kept(), root, a.trimmed(listing))
      trim_laws.stays_valid(both.plan.kept(), root, listing)
    }
  }
}

// From the paths to the bytes: whatever an exclusion covers is gone, whatever else was asked for.
pub proof fn excluded_paths_are_gone(schema: Schema, paths: [Str], listing: [u8]) {
  require can_be_held(listing, paths)
  claim if schema.mask(paths) returns mask and mask.trim(listing) returns bytes {
    every place: Place {
      place is :here
        or not is_excluded(paths, schema.root.value, place)
        or value_at(bytes, place).size == 0
    }
  }

  if schema.mask(paths) returns mask { only_kept_fields_are_present(mask, listing) }
}

// And whatever an inclusion covers is unchanged, unless an exclusion reaches into it.
pub proof fn included_paths_are_unchanged(schema: Schema, paths: [Str], listing: [u8]) {
  require can_be_held(listing, paths)

  spec root = schema.root.value
  claim if schema.mask(paths) returns mask and mask.trim(listing) returns bytes {
    every place: Place {
      not is_selected(paths, root, place) or value_at(bytes, place) == value_at(listing, place)
    }
  }

  if schema.mask(paths) returns mask {
    prove every place: Place {
      if is_selected(paths, root, place) { mask.keeps_all_of(place) }
    } by {
      prove every further: Place { mask.plan.has(place.then(further)) } by {
        prove every path in paths {
          not covers(path, root, place) or reaches(path, root, place.then(further))
        } by {
          path_syntax.covers_inside(path, root, place, further)
        }
      }
    }

    selected_fields_are_unchanged(mask, listing)
  }
}

spec fn is_selected(paths: [Str], root: Shape, place: Place) -> Bool {
  (any path in paths { not excludes(path) and covers(path, root, place) })
    and not any path in paths { excludes(path) and reaches(path, root, place) }
}

// An update leaves every field that the mask doesn't keep as it was stored, present or absent.
pub proof fn other_fields_stay_as_stored(mask: Mask, stored: [u8], changes: [u8]) {
  claim if mask.update(stored, changes) returns bytes {
    every place: Place {
      place is :here
        or (mask.keeps(place) and not mask.excludes(place))
        or value_at(bytes, place) == value_at(stored, place)
    }
  }

  if mask.can_update(stored, changes) {
    prove every place: Place {
      if not mask.plan.has(place) {
        value_at(mask.updated(stored, changes), place) == value_at(stored, place)
      }
    } by {
      update_laws.leaves_as_stored(mask.plan.kept(), stored, changes, place)
    }
  }
}

// A field that's selected has the bytes that it has in the changes, or is absent if it is there.
pub proof fn selected_fields_come_from_the_changes(mask: Mask, stored: [u8], changes: [u8]) {
  claim if mask.update(stored, changes) returns bytes {
    every place: Place {
      not mask.keeps_all_of(place) or value_at(bytes, place) == value_at(changes, place)
    }
  }

  if mask.can_update(stored, changes) {
    trim_laws.stays_valid(mask.plan.kept(), mask.schema.root.value, changes)
    prove every place: Place {
      if mask.keeps_all_of(place) {
        value_at(mask.updated(stored, changes), place) == value_at(changes, place)
      }
    } by {
      update_laws.takes_from_changes(mask.plan.runs, stored, changes, place)
    }
  }
}

// Two listings of changes that are trimmed alike give the same update. So with
// `other_fields_leave_no_trace`, nothing of a field that isn't kept can reach the result.
pub proof fn other_changes_leave_no_trace(mask: Mask, stored: [u8], a: [u8], b: [u8]) {
  claim if mask.update(stored, a) returns from_a and mask.update(stored, b) returns from_b {
    mask.trim(a) != mask.trim(b) or from_a == from_b
  }

  if mask.can_update(stored, a) and mask.can_update(stored, b) {
    trim_laws.stays_valid(mask.plan.kept(), mask.schema.root.value, a)
    trim_laws.stays_valid(mask.plan.kept(), mask.schema.root.value, b)
    update_laws.ignores_other_changes(mask.plan.kept(), stored, a)
    update_laws.ignores_other_changes(mask.plan.kept(), stored, b)
  }
}

// No changes make a valid listing invalid, and neither input is called damaged if both are valid.
pub proof fn updated_listings_stay_valid(mask: Mask, stored: [u8], changes: [u8]) {
  require mask.schema.check(stored) succeeds
  claim if mask.update(stored, changes) returns bytes { mask.schema.check(bytes) succeeds }
  claim if mask.schema.check(changes) succeeds {
    mask.update(stored, changes) succeeds
      or mask.update(stored, changes) fails CannotRemoveItem(_)
      or mask.update(stored, changes) fails ResultTooLarge(_)
  }

  trim_laws.stays_valid(mask.plan.kept(), mask.schema.root.value, stored)
  if mask.can_update(stored, changes) {
    update_laws.stays_valid(mask.plan.kept(), mask.schema.root.value, stored, changes)
  }
}

// A field that the mask keeps, even in part, is in the result just if the changes have it or it
// holds a stored field that the mask doesn't keep.
pub proof fn kept_fields_stay_only_if_needed(mask: Mask, stored: [u8], changes: [u8]) {
  spec kept = mask.plan.kept()
  claim if mask.update(stored, changes) returns bytes {
    every place: Place {
      not mask.keeps(place)
        or (value_at(bytes, place).size > 0)
          == (value_at(changes, place).size > 0
            or update_laws.holds_other_field(kept.at(place), value_at(stored, place)))
    }
  }

  if mask.can_update(stored, changes) {
    prove every place: Place {
      if mask.keeps(place) {
        (value_at(mask.updated(stored, changes), place).size > 0)
          == (value_at(changes, place).size > 0
            or update_laws.holds_other_field(kept.at(place), value_at(stored, place)))
      }
    } by {
      update_laws.keeps_or_removes(kept, stored, changes, place)
    }
  }
}

// A valid listing's trimmed copy changes nothing, and updating an empty listing is trimming.
pub proof fn updates_undo_trimming(mask: Mask, listing: [u8], empty: [u8]) {
  require mask.schema.check(listing) succeeds, empty == [0, 5, 0, 0, 0]
  claim mask.update(listing, mask.trim(listing)) == listing
  claim mask.update(empty, listing) == mask.trim(listing)

  trim_laws.stays_valid(mask.plan.kept(), mask.schema.root.value, listing)
  update_laws.undoes_trimming(mask.plan.kept(), listing)
  update_laws.fills_empty_table(mask.plan.runs, empty, listing)
  trim_laws.stays_valid(mask.plan.kept(), mask.schema.root.value, empty)
  update_laws.removes_no_item(mask.removal(listing, mask.trimmed(listing)))
  prove every place: Place { place is :here or value_at(empty, place).size == 0 } by {
    if place is :inside(slot, rest) { format.holds_nothing(format.field(empty, slot), rest) }
  }

  update_laws.has_nothing_to_strand(mask.removal(empty, listing))
}

// From the paths to the bytes: whatever an exclusion covers is as it was stored.
pub proof fn excluded_paths_stay_as_stored(
  schema: Schema,
  paths: [Str],
  stored: [u8],
  changes: [u8],
) {
  require can_be_held(stored, paths), can_be_held(changes, paths)
  claim if schema.mask(paths) returns mask and mask.update(stored, changes) returns bytes {
    every place: Place {
      place is :here
        or not is_excluded(paths, schema.root.value, place)
        or value_at(bytes, place) == value_at(stored, place)
    }
  }

  if schema.mask(paths) returns mask { other_fields_stay_as_stored(mask, stored, changes) }
}

// An update never removes, changes or adds a field that the schema doesn't know.
pub proof fn unknown_fields_stay_as_stored(mask: Mask, stored: [u8], changes: [u8]) {
  claim if mask.update(stored, changes) returns bytes {
    every place: Place {
      not shape.is_unknown(mask.schema.root.value, place)
        or value_at(bytes, place) == value_at(stored, place)
    }
  }

  if mask.can_update(stored, changes) {
    root = mask.schema.root.value
    prove every place: Place {
      if shape.is_unknown(root, place) {
        value_at(mask.updated(stored, changes), place) == value_at(stored, place)
      }
    } by {
      update_laws.has_no_unknown_field(root, changes, place)
      update_laws.has_no_unknown_field(root, mask.trimmed(stored), place)
      trim_laws.keeps_or_removes(mask.plan.kept(), stored, place)
      update_laws.updates_at(mask.plan.kept(), stored, changes, place)
    }
  }
}

// Where the changes lack a list item, no record or list that the mask keeps there is left holding
// an excluded field, which the next item in that position would get.
pub proof fn removed_items_leave_nothing_excluded(mask: Mask, stored: [u8], changes: [u8]) {
  claim if mask.update(stored, changes) returns bytes {
    every table: Place {
      if mask.keeps(table) and is_in_missing_item(mask.schema.root.value, changes, table) {
        every slot: Slot {
          place = table.then(:inside(slot, :here))
          not mask.excludes(place) or value_at(bytes, place).size == 0
        }
      }
    }
  }

  if mask.can_update(stored, changes) {
    bytes = mask.updated(stored, changes)
    other_fields_stay_as_stored(mask, stored, changes)
    prove every table: Place {
      every slot: Slot {
        place = table.then(:inside(slot, :here))
        if mask.keeps(table)
            and is_in_missing_item(mask.schema.root.value, changes, table)
            and mask.excludes(place) {
          value_at(bytes, place).size == 0
        }
      }
    } by {
      update_laws.names_field(mask.allowed.kept(), stored, table, slot)

      // The result has what was stored there, and the update would have been refused for that.
      prove not mask.removal(stored, changes).strands_at(table, slot)
    }
  }
}

// Only a record or a list can be in both a mask's trim and its rest's.
pub proof fn no_value_is_in_both_trims(mask: Mask, listing: [u8]) {
  claim if mask.rest() returns rest
      and mask.trim(listing) returns first
      and rest.trim(listing) returns second {
    every place: Place {
      shape.shape_at(mask.schema.root.value, place).is_table()
        or value_at(first, place).size == 0
        or value_at(second, place).size == 0
    }
  }

  if mask.rest() returns rest {
    only_kept_fields_are_present(mask, listing)
    only_kept_fields_are_present(rest, listing)
    selection.has_all_inside(mask.plan.kept())
  }
}

// A field that a mask leaves out is unchanged in its rest's trim, unless an exclusion reaches into
// it. One that it excludes isn't there.
pub proof fn the_rest_has_what_is_missing(mask: Mask, listing: [u8]) {
  claim if mask.rest() returns rest and rest.trim(listing) returns bytes {
    every place: Place { not mask.excludes(place) or value_at(bytes, place).size == 0 }
  }

  claim if mask.rest() returns rest and rest.trim(listing) returns bytes {
    every place: Place {
      not mask.merely_leaves_out(place) or value_at(bytes, place) == value_at(listing, place)
    }
  }

  if mask.rest() returns rest {
    only_kept_fields_are_present(rest, listing)
    selected_fields_are_unchanged(rest, listing)
    prove every place: Place {
      if mask.merely_leaves_out(place) { rest.keeps_all_of(place) }
    } by {
      prove every further: Place { rest.plan.has(place.then(further)) } by {
        selection.goes_further(mask.plan.kept(), place, further)
      }
    }
  }
}

// Whether the mask doesn't keep a field, but excludes nothing of it.
spec fn Mask.merely_leaves_out(self, place: Place) -> Bool {
  not @plan.has(place) and selection.keeps_all_of(@allowed.kept(), place)
}

// An update by the rest leaves what the first mask keeps whole, or excludes, as it was stored.
pub proof fn whole_fields_stay_as_stored(mask: Mask, stored: [u8], changes: [u8]) {
  claim if mask.rest() returns rest and rest.update(stored, changes) returns bytes {
    every place: Place {
      place is :here
        or not (mask.keeps_all_of(place) or mask.excludes(place))
        or value_at(bytes, place) == value_at(stored, place)
    }
  }

  if mask.rest() returns rest { other_fields_stay_as_stored(rest, stored, changes) }
}

// An update by the rest puts the two trims together, and only the excluded fields are lost.
pub proof fn the_rest_completes_a_trim(mask: Mask, listing: [u8]) {
  require mask.schema.check(listing) succeeds
  claim if mask.rest() returns rest {
    rest.update(mask.trim(listing), rest.trim(listing)) == trimmed(mask.allowed.kept(), listing)
  }

  claim if every place: Place { not mask.excludes(place) } and mask.rest() returns rest {
    rest.update(mask.trim(listing), rest.trim(listing)) == listing
  }

  if mask.rest() returns rest {
    root = mask.schema.root.value
    selection.has_all_inside(mask.plan.kept())
    trim_laws.stays_valid(mask.plan.kept(), root, listing)
    trim_laws.stays_valid(rest.plan.kept(), root, listing)
    trim_laws.stays_valid(rest.plan.kept(), root, mask.trimmed(listing))
    trim_model.never_grows(mask.allowed.kept(), listing)
    prove every place: Place {
      mask.allowed.has(place) == (mask.plan.has(place) or rest.plan.has(place))
    }

    only_kept_fields_are_present(mask, listing)
    update_laws.has_nothing_to_strand(rest.removal(mask.trimmed(listing), rest.trimmed(listing)))
    update_laws.joins_trims(mask.allowed.kept(), mask.plan.kept(), rest.plan.kept(), listing)
    if every place: Place { not mask.excludes(place) } {
      trim_laws.leaves_alone(mask.allowed.kept(), listing, :here)
    }
  }
}
