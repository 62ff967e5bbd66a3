// The promises about trimming, proved of the model.

import ./check { has_slots, is_valid }
import ./format { Place, count_slots, field, is_table, max_size, value_at }
import ./layout { same_tables }
import ./selection { Kept, Run, fits_inside, goes_further, keeps_all_of, kept_of }
import ./shape { Shape, shape_at }
import ./trim_model { can_trim, trimmed, trims_inside, trims_simply }

// What's at a place in the result is what was there, trimmed by what's kept of it.
pub proof fn trims_at(kept: Kept, value: [u8], place: Place) {
  decreases place.depth()
  claim value_at(trimmed(kept, value), place) == trimmed(kept.at(place), value_at(value, place))

  if place is :inside(slot, rest) {
    trims_inside(kept, value)
    trims_at(kept.of_slot(slot), field(value, slot), rest)
  }
}

pub spec fn keeps_both(both: Kept, a: Kept, b: Kept) -> Bool {
  every place: Place { both.has(place) == (a.has(place) and b.has(place)) }
}

pub proof fn trims_in_turn(both: Kept, a: Kept, b: Kept, value: [u8]) {
  require keeps_both(both, a, b)
  decreases value.size
  claim trimmed(b, trimmed(a, value)) == trimmed(both, value)

  prove both.has(:here) == (a.has(:here) and b.has(:here))

  if both is not :nothing and is_table(value) {
    trims_inside(a, value)
    trims_inside(b, trimmed(a, value))
    trims_inside(both, value)
    prove every slot in 0..max_size + 1 {
      field(trimmed(b, trimmed(a, value)), slot) == field(trimmed(both, value), slot)
    } by {
      prove every place: Place {
        both.of_slot(slot).has(place) == (a.of_slot(slot).has(place) and b.of_slot(slot).has(place))
      } by {
        prove both.has(:inside(slot, place))
          == (a.has(:inside(slot, place)) and b.has(:inside(slot, place)))
      }

      trims_in_turn(both.of_slot(slot), a.of_slot(slot), b.of_slot(slot), field(value, slot))
    }

    same_tables(trimmed(b, trimmed(a, value)), trimmed(both, value))
  }
}

// A table that's rebuilt with nothing left out is the same as one that's moved.
pub proof fn leaves_alone(kept: Kept, value: [u8], place: Place) {
  require keeps_all_of(kept, place)
  claim value_at(trimmed(kept, value), place) == value_at(value, place)

  prove every further: Place { kept.at(place).has(further) } by {
    goes_further(kept, place, further)
  }

  trims_at(kept, value, place)
  trims_in_turn(kept.at(place), :everything, :everything, value_at(value, place))
}

pub proof fn keeps_or_removes(kept: Kept, value: [u8], place: Place) {
  claim (value_at(trimmed(kept, value), place).size > 0)
    == (kept.has(place) and value_at(value, place).size > 0)

  trims_at(kept, value, place)
}

// Whether the same kept places are present in both, with the same bytes in those that are kept
// whole. They may differ in any other way.
pub spec fn agree_on_kept(kept: Kept, a: [u8], b: [u8]) -> Bool {
  every place: Place { agree_at(kept, a, b, place) }
}

pub spec fn agree_at(kept: Kept, a: [u8], b: [u8], place: Place) -> Bool {
  (not kept.has(place) or (value_at(a, place).size == 0) == (value_at(b, place).size == 0))
    and (kept.at(place) is not :everything or value_at(a, place) == value_at(b, place))
}

pub proof fn ignores_other_fields(runs: [Run], a: [u8], b: [u8]) {
  require can_trim(runs, a), can_trim(runs, b), agree_on_kept(:part(runs), a, b)
  decreases a.size
  claim trimmed(:part(runs), a) == trimmed(:part(runs), b)

  trims_inside(:part(runs), a)
  trims_inside(:part(runs), b)
  prove every slot in 0..max_size + 1 {
    field(trimmed(:part(runs), a), slot) == field(trimmed(:part(runs), b), slot)
  } by {
    kept = kept_of(runs, slot)
    prove every place: Place { agree_at(kept, field(a, slot), field(b, slot), place) } by {
      prove agree_at(:part(runs), a, b, :inside(slot, place))
    }

    prove agree_at(kept, field(a, slot), field(b, slot), :here)
    trims_simply(kept, field(a, slot))
    trims_simply(kept, field(b, slot))
    if kept is :part(inner) and field(a, slot).size > 0 {
      ignores_other_fields(inner, field(a, slot), field(b, slot))
    }
  }

  same_tables(trimmed(:part(runs), a), trimmed(:part(runs), b))
}

pub proof fn stays_valid(kept: Kept, shape: Shape, value: [u8]) {
  require kept is not :nothing, kept.fits(shape), is_valid(shape, value)
  decreases value.size
  claim is_valid(shape, trimmed(kept, value))
  claim if kept is :part(runs) { can_trim(runs, value) }

  trims_simply(kept, value)
  if kept is :part(runs) {
    prove kept.opens(:here) and shape_at(shape, :here).is_table()
    after = trimmed(kept, value)
    trims_inside(kept, value)
    prove every slot in 0..max_size + 1 {
      field(after, slot).size == 0
        or (field(value, slot).size > 0
          and is_valid(shape.of_slot(slot), field(after, slot))
          and if kept_of(runs, slot) is :part(inner) {
            can_trim(inner, field(value, slot))
          } else {
            true
          })
    } by {
      trims_simply(kept_of(runs, slot), field(value, slot))
      fits_inside(kept, shape, slot)
      if field(after, slot).size > 0 {
        stays_valid(kept_of(runs, slot), shape.of_slot(slot), field(value, slot))
      }
    }
  }
}

// Whether what's kept of a slot is absent, or is a valid value that the schema has there.
pub spec fn keeps_soundly(runs: [Run], shape: Shape, table: [u8], slot: Int) -> Bool {
  field(table, slot).size == 0
    or kept_of(runs, slot) is :nothing
    or (has_slots(shape, slot + 1)
      and is_valid(shape.of_slot(slot), trimmed(kept_of(runs, slot), field(table, slot))))
}

pub proof fn checks_by_slot(runs: [Run], shape: Shape, table: [u8]) {
  require is_table(table), shape.is_table()

  spec after = trimmed(:part(runs), table)
  claim is_valid(shape, after)
    == every slot in 0..count_slots(table) { keeps_soundly(runs, shape, table, slot) }

  trims_inside(:part(runs), table)
  prove every slot in 0..max_size + 1 {
    (field(after, slot).size == 0)
      == (field(table, slot).size == 0 or kept_of(runs, slot) is :nothing)
  }

  last = count_slots(after) - 1
  prove last < count_slots(table)
  prove last < 0 or not keeps_soundly(runs, shape, table, last) or has_slots(shape, last + 1)
}
