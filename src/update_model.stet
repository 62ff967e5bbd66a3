// What an update means, byte for byte. None of this is built: the code in update.stet is proved to
// give these bytes.

part proofs/removal, proofs/updating

import ./check { is_valid }
import ./format {
  Place, Slot, count_slots, field, holds_nothing, is_table, max_size, stored_offset, value_at,
}
import ./layout {
  agree_in, agree_outside, finished_is_table_of, is_laid_out, joined, joined_grows, table_of,
  used_slots,
}
import ./selection { Kept, Run, are_runs, kept_of }
import ./shape { Shape }
import ./trim_model { can_trim, trimmed }

// A value after an update. Like either input's, it's empty if it's absent.
pub spec fn updated(kept: Kept, stored: [u8], changes: [u8]) -> [u8] {
  opaque

  decreases (stored.size + changes.size, 1, 0)

  match kept {
    :nothing => stored
    :everything => changes
    :part(runs) => {
      fields = updated_before(runs, stored, changes, max(slots_in(stored), slots_in(changes)))
      if changes.size == 0 and used_slots(fields, fields.size) == 0 { [] } else { table_of(fields) }
    }
  }
}

// The first `end` slots after an update.
spec fn updated_before(runs: [Run], stored: [u8], changes: [u8], end: Int) -> [[u8]] {
  decreases (stored.size + changes.size, 0, max(end, 0))

  if end <= 0 or stored.size + changes.size == 0 { return [] }
  updated_before(runs, stored, changes, end - 1)
    + [updated(kept_of(runs, end - 1), field(stored, end - 1), field(changes, end - 1))]
}

pub spec fn slots_in(value: [u8]) -> Int {
  claim 0 <= result < max_size

  if is_table(value) { count_slots(value) } else { 0 }
}

// Whether a value is absent, or has tables wherever the runs go.
pub spec fn can_enter(runs: [Run], value: [u8]) -> Bool { value.size == 0 or can_trim(runs, value) }

// Whether an update finds no damage in either input.
pub spec fn are_sound(runs: [Run], root: Shape, stored: [u8], changes: [u8]) -> Bool {
  is_valid(root, changes)
    and can_trim(runs, stored)
    and is_valid(root, trimmed(:part(runs), stored))
}

// Whether the place is a list item that the changes lack, or is inside one.
pub spec fn is_in_missing_item(shape: Shape, changes: [u8], place: Place) -> Bool {
  :inside(slot, rest) = place else return false
  (shape is :list(_) and field(changes, slot).size == 0)
    or is_in_missing_item(shape.of_slot(slot), field(changes, slot), rest)
}

// What decides whether an update may remove the list items that the changes lack. `is_missing` is
// true of a table that's such an item, or is inside one.
pub spec data Removal {
  kept: Kept,
  allowed: Kept,
  shape: Shape,
  stored: List<u8>,
  changes: List<u8>,
  is_missing: Bool,
}

pub spec fn Removal.of(
  kept: Kept,
  allowed: Kept,
  root: Shape,
  stored: [u8],
  changes: [u8],
) -> Removal {
  Removal { kept, allowed, shape: root, stored, changes, is_missing: false }
}

// Whether one of those items would leave an excluded field behind.
pub spec fn Removal.strands_field(self) -> Bool {
  any table: Place {
    any slot: Slot { @strands_at(table, slot) }
  }
}

pub spec fn Removal.strands_at(self, table: Place, slot: Slot) -> Bool {
  (@is_missing or is_in_missing_item(@shape, @changes, table))
    and @kept.has(table)
    and @allowed.at(table).of_slot(slot) is :nothing
    and field(value_at(@stored, table), slot).size > 0
}
