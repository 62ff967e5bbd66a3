// The promises about updates, proved of the model.

import ./check { is_valid }
import ./format { Place, Slot, field, holds_nothing, is_table, max_size, value_at }
import ./layout { same_tables, table_has_fields }
import ./selection { Kept, Run, goes_further, keeps_all_of, kept_of }
import ./shape { Shape, is_unknown, shape_at }
import ./trim_laws
import ./trim_model { trimmed, trims_inside }
import ./update_model {
  Removal, Update, adds_block, can_enter, is_in_missing_item, is_source, slots_in, updated,
  updates_each_field,
}

// Whether a value is absent, or has tables wherever it's kept in part.
pub spec fn can_follow(kept: Kept, value: [u8]) -> Bool {
  if kept is :part(runs) { can_enter(runs, value) } else { true }
}

proof fn updates_simply(kept: Kept, stored: [u8], changes: [u8]) {
  claim if kept is :nothing { updated(kept, stored, changes) == stored }
  claim if kept is :everything { updated(kept, stored, changes) == changes }
  claim if stored.size == 0 and changes.size == 0 { updated(kept, stored, changes).size == 0 }
}

// Whether this is the table that an update leaves, or no bytes if it leaves none.
spec fn is_result(result: [u8], runs: [Run], stored: [u8], changes: [u8]) -> Bool {
  is_source(result)
    and (result.size == 0) == (changes.size == 0 and slots_in(result) == 0)
    and every slot in 0..max_size + 1 {
      field(result, slot) == updated(kept_of(runs, slot), field(stored, slot), field(changes, slot))
    }
}

// Updating a table updates each of its values.
proof fn updates_inside(runs: [Run], stored: [u8], changes: [u8]) {
  require updated(:part(runs), stored, changes).size <= max_size
  claim is_result(updated(:part(runs), stored, changes), runs, stored, changes)

  job = Update { runs, stored, changes }
  updates_each_field(job)
  if job.bytes().size > 0 { table_has_fields(job.fields()) }
}

proof fn has_one_result(result: [u8], runs: [Run], stored: [u8], changes: [u8]) {
  require is_result(result, runs, stored, changes)
  claim updated(:part(runs), stored, changes) == result

  job = Update { runs, stored, changes }
  last = slots_in(result) - 1
  updates_each_field(job)
  updates_simply(kept_of(runs, last), field(stored, last), field(changes, last))
  prove last < 0 or field(result, last).size > 0
  prove job.count() == slots_in(result)
  adds_block(job, result, 0, job.count())
  updates_inside(runs, stored, changes)
  if result.size > 0 { same_tables(job.bytes(), result) }
}

// What's at a place in the result is what was there, updated by what's kept of it.
pub proof fn updates_at(kept: Kept, stored: [u8], changes: [u8], place: Place) {
  require updated(kept, stored, changes).size <= max_size
  decreases place.depth()

  spec value = value_at(updated(kept, stored, changes), place)
  claim value == updated(kept.at(place), value_at(stored, place), value_at(changes, place))
  claim value.size <= max_size

  if place is :inside(slot, rest) {
    if kept is :part(runs) { updates_inside(runs, stored, changes) }
    updates_at(kept.of_slot(slot), field(stored, slot), field(changes, slot), rest)
  }
}

pub proof fn leaves_as_stored(kept: Kept, stored: [u8], changes: [u8], place: Place) {
  require updated(kept, stored, changes).size <= max_size, not kept.has(place)
  claim value_at(updated(kept, stored, changes), place) == value_at(stored, place)

  updates_at(kept, stored, changes, place)
}

proof fn follows_to(kept: Kept, value: [u8], place: Place) {
  require can_follow(kept, value)
  decreases place.depth()
  claim can_follow(kept.at(place), value_at(value, place))

  if kept is :part(runs) and place is :inside(slot, rest) {
    follows_to(kept_of(runs, slot), field(value, slot), rest)
  }
}

// A table that's rebuilt from all of the changes is the same as one that's moved.
proof fn replaces(kept: Kept, stored: [u8], changes: [u8]) {
  require can_follow(kept, changes), every place: Place { kept.has(place) }
  decreases stored.size + changes.size
  claim updated(kept, stored, changes) == changes

  prove kept.has(:here)

  if kept is :part(runs) and stored.size + changes.size > 0 {
    prove every slot in 0..max_size + 1 {
      field(changes, slot)
        == updated(kept_of(runs, slot), field(stored, slot), field(changes, slot))
    } by {
      prove every place: Place { kept_of(runs, slot).has(place) } by {
        prove kept.has(:inside(slot, place))
      }

      replaces(kept_of(runs, slot), field(stored, slot), field(changes, slot))
    }

    has_one_result(changes, runs, stored, changes)
  }
}

pub proof fn takes_from_changes(runs: [Run], stored: [u8], changes: [u8], place: Place) {
  spec kept = Kept.part(runs)

  require updated(kept, stored, changes).size <= max_size,
    can_enter(runs, changes),
    keeps_all_of(kept, place)

  claim value_at(updated(kept, stored, changes), place) == value_at(changes, place)

  prove every further: Place { kept.at(place).has(further) } by {
    goes_further(kept, place, further)
  }

  updates_at(kept, stored, changes, place)
  follows_to(kept, changes, place)
  replaces(kept.at(place), value_at(stored, place), value_at(changes, place))
}

// Only what trimming keeps of the changes makes any difference.
pub proof fn ignores_other_changes(kept: Kept, stored: [u8], changes: [u8]) {
  require updated(kept, stored, changes).size <= max_size
  decreases changes.size
  claim updated(kept, stored, trimmed(kept, changes)) == updated(kept, stored, changes)

  if kept is :part(runs) and is_table(changes) {
    result = updated(kept, stored, changes)
    trims_inside(kept, changes)
    updates_inside(runs, stored, changes)
    prove every slot in 0..max_size + 1 {
      field(result, slot)
        == updated(kept_of(runs, slot), field(stored, slot), field(trimmed(kept, changes), slot))
    } by {
      ignores_other_changes(kept_of(runs, slot), field(stored, slot), field(changes, slot))
    }

    has_one_result(result, runs, stored, trimmed(kept, changes))
  }
}

pub proof fn stays_valid(kept: Kept, shape: Shape, stored: [u8], changes: [u8]) {
  spec after = updated(kept, stored, changes)

  require kept.fits(shape), after.size <= max_size
  require stored.size == 0 or is_valid(shape, stored), changes.size == 0 or is_valid(shape, changes)
  decreases stored.size + changes.size

  claim after.size == 0 or is_valid(shape, after)
  claim if kept is :part(_) and changes.size > 0 { after.size > 0 }

  if kept is :part(runs) and stored.size + changes.size > 0 {
    prove kept.opens(:here) and shape_at(shape, :here).is_table()
    updates_inside(runs, stored, changes)
    prove every slot in 0..max_size + 1 {
      field(after, slot).size == 0
        or (slot < max(slots_in(stored), slots_in(changes))
          and is_valid(shape.of_slot(slot), field(after, slot)))
    } by {
      selection.fits_inside(kept, shape, slot)
      updates_simply(kept_of(runs, slot), field(stored, slot), field(changes, slot))
      stays_valid(
        kept_of(runs, slot),
        shape.of_slot(slot),
        field(stored, slot),
        field(changes, slot),
      )
    }
  }
}

pub proof fn undoes_trimming(kept: Kept, value: [u8]) {
  require can_follow(kept, value)
  decreases value.size
  claim updated(kept, value, trimmed(kept, value)) == value
  claim updated(kept, [], value) == trimmed(kept, value)

  copied = trimmed(kept, value)
  if kept is :part(runs) and value.size > 0 {
    trims_inside(kept, value)
    prove every slot in 0..max_size + 1 {
      field(value, slot) == updated(kept_of(runs, slot), field(value, slot), field(copied, slot))
        and field(copied, slot) == updated(kept_of(runs, slot), [], field(value, slot))
    } by {
      undoes_trimming(kept_of(runs, slot), field(value, slot))
    }

    has_one_result(value, runs, value, copied)
    has_one_result(copied, runs, [], value)
  }
}

// An empty table is updated as an absent one is.
pub proof fn fills_empty_table(runs: [Run], empty: [u8], changes: [u8]) {
  require empty == [0, 5, 0, 0, 0], changes.size > 0, can_enter(runs, changes)
  claim can_enter(runs, empty)
    and updated(:part(runs), empty, changes) == trimmed(:part(runs), changes)

  undoes_trimming(:part(runs), changes)
  trim_model.never_grows(:part(runs), changes)
  updates_inside(runs, [], changes)
  has_one_result(trimmed(:part(runs), changes), runs, empty, changes)
}

// Whether a value is, or holds at any depth, a field that isn't kept.
pub spec fn holds_other_field(kept: Kept, value: [u8]) -> Bool {
  any place: Place { not kept.has(place) and value_at(value, place).size > 0 }
}

proof fn stays_for_other_fields(kept: Kept, stored: [u8]) {
  spec after = updated(kept, stored, [])

  require after.size <= max_size
  decreases stored.size

  claim (after.size > 0) == holds_other_field(kept, stored)

  if after.size == 0 {
    prove every place: Place { kept.has(place) or value_at(stored, place).size == 0 } by {
      leaves_as_stored(kept, stored, [], place)
      holds_nothing(after, place)
    }
  } else if kept is :part(runs) {
    updates_inside(runs, stored, [])
    last = slots_in(after) - 1
    stays_for_other_fields(kept_of(runs, last), field(stored, last))
    prove every place: Place {
      kept.has(:inside(last, place)) == kept_of(runs, last).has(place)
        and value_at(stored, :inside(last, place)) == value_at(field(stored, last), place)
    }
  } else {
    prove not kept.has(:here) and value_at(stored, :here).size > 0
  }
}

pub proof fn keeps_or_removes(kept: Kept, stored: [u8], changes: [u8], place: Place) {
  require updated(kept, stored, changes).size <= max_size, kept.has(place)
  claim (value_at(updated(kept, stored, changes), place).size > 0)
    == (value_at(changes, place).size > 0
      or holds_other_field(kept.at(place), value_at(stored, place)))

  updates_at(kept, stored, changes, place)
  if value_at(changes, place).size == 0 {
    stays_for_other_fields(kept.at(place), value_at(stored, place))
  }
}

spec fn keeps_either(all: Kept, first: Kept, second: Kept) -> Bool {
  every place: Place { all.has(place) == (first.has(place) or second.has(place)) }
}

// Updating one trim with another gives the trim that has the fields of either.
pub proof fn joins_trims(all: Kept, first: Kept, second: Kept, value: [u8]) {
  require keeps_either(all, first, second), can_follow(second, value)
  decreases value.size
  claim updated(second, trimmed(first, value), trimmed(second, value)) == trimmed(all, value)

  (stored, changes) = (trimmed(first, value), trimmed(second, value))
  prove all.has(:here) == (first.has(:here) or second.has(:here))
  match second {
    :nothing => trim_laws.trims_in_turn(all, first, :everything, value)
    :everything => trim_laws.trims_in_turn(all, :everything, :everything, value)
    :part(runs) => if value.size > 0 {
      trims_inside(first, value)
      trims_inside(second, value)
      trims_inside(all, value)
      prove every slot in 0..max_size + 1 {
        field(trimmed(all, value), slot)
          == updated(kept_of(runs, slot), field(stored, slot), field(changes, slot))
      } by {
        prove every place: Place {
          all.of_slot(slot).has(place)
            == (first.of_slot(slot).has(place) or second.of_slot(slot).has(place))
        } by {
          prove all.has(:inside(slot, place))
            == (first.has(:inside(slot, place)) or second.has(:inside(slot, place)))
        }

        joins_trims(
          all.of_slot(slot),
          first.of_slot(slot),
          second.of_slot(slot),
          field(value, slot),
        )
      }

      has_one_result(trimmed(all, value), runs, stored, changes)
    }
  }
}

// The field in a slot of the table at a place, said both ways.
pub proof fn names_field(kept: Kept, value: [u8], table: Place, slot: Slot) {
  decreases table.depth()

  spec place = table.then(:inside(slot, :here))
  claim place is not :here and kept.at(place) == kept.at(table).of_slot(slot)
  claim value_at(value, place) == field(value_at(value, table), slot)

  if table is :inside(first, rest) {
    names_field(kept.of_slot(first), field(value, first), rest, slot)
  }
}

proof fn trims_no_kept_item(kept: Kept, shape: Shape, value: [u8], place: Place) {
  require kept.has(place), value_at(value, place).size > 0
  decreases place.depth()
  claim not is_in_missing_item(shape, trimmed(kept, value), place)

  if place is :inside(slot, rest) {
    trims_inside(kept, value)
    holds_nothing(field(value, slot), rest)
    trims_no_kept_item(kept.of_slot(slot), shape.of_slot(slot), field(value, slot), rest)
  }
}

// A listing's trimmed copy has every item that's kept.
pub proof fn removes_no_item(job: Removal) {
  require not job.is_missing, job.changes == trimmed(job.kept, job.stored)
  claim not job.strands_field()

  prove every table: Place {
    every slot: Slot { not job.strands_at(table, slot) }
  } by {
    if job.strands_at(table, slot) { trims_no_kept_item(job.kept, job.shape, job.stored, table) }
  }
}

// An item can always be removed from a listing that has no excluded fields.
pub proof fn has_nothing_to_strand(job: Removal) {
  require every place: Place {
    place is :here or job.allowed.has(place) or value_at(job.stored, place).size == 0
  }

  claim not job.strands_field()

  prove every table: Place {
    every slot: Slot { not job.strands_at(table, slot) }
  } by {
    names_field(job.allowed, job.stored, table, slot)
  }
}

pub proof fn has_no_unknown_field(shape: Shape, value: [u8], place: Place) {
  require value.size == 0 or is_valid(shape, value), is_unknown(shape, place)
  decreases place.depth()
  claim value_at(value, place).size == 0

  if place is :inside(slot, rest) {
    holds_nothing(field(value, slot), rest)
    if field(value, slot).size > 0 {
      has_no_unknown_field(shape.of_slot(slot), field(value, slot), rest)
    }
  }
}
