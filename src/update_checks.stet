// What an update has to know about the stored listing before it may go ahead.

part of update

// Checks what the runs keep of the table from `at` up to `end`. It fails just as checking the
// table's trim would, except that the failure has the byte in `stored`.
simd fn check_kept(runs: [Run], shape: Shape, stored: [u8], at: Size, end: Size) fails Damaged {
  proved require at <= end <= stored.size and are_runs(runs) and can_trim(runs, stored[at..end])
  proved require shape.is_table() and Kept.part(runs).fits(shape)
  decreases runs.size
  spec table = stored[at..end]
  claim succeeds == is_valid(shape, trimmed(:part(runs), table))

  proof trim_laws.checks_by_slot(runs, shape, table)
  source = Source.of(stored[at..end])
  known = if shape is :record(fields) {
    min(fields.size, source.slot_count)
  } else {
    source.slot_count
  }

  // `check` refuses a record for an unknown field before it looks at any of its values. So the
  // slots past the schema's last come first, or a damaged value would be reported in their place.
  var in_unknown = Walk.of(runs)
  for slot in known..source.slot_count {
    invariant every done in known..slot { keeps_soundly(runs, shape, table, done) }

    if not source.field(slot).is_empty() and in_unknown.to(slot) is not :nothing {
      fail Damaged { at, damage: :unknown_field }
    }
  }

  var in_known = Walk.of(runs)
  for slot in 0..known {
    invariant in_known.can_reach(runs, slot)
    invariant every done in 0..slot { keeps_soundly(runs, shape, table, done) }

    share = in_known.to(slot)
    if share is :nothing { continue }
    (from, to) = (at + source.offset(slot), at + source.offset(slot + 1))
    if from == to { continue }
    inner = shape.inside(slot) else panic("the schema has this slot")
    proof selection.fits_inside(:part(runs), shape, slot)
    proof trim_model.trims_simply(kept_of(runs, slot), stored[from..to])
    if share is :part(kept_inside) {
      // allow(deep-input): runs are no deeper than their schema.
      check_kept(kept_inside, inner, stored, from, to)
    } else {
      check_value(inner, stored, from, to)
    }
  }
}

// Whether a list item that the changes lack holds an excluded field, in a table that's kept.
// `is_missing` says that this table is such an item, or is inside one.
fn strands_field(
  kept: [Run],
  allowed: [Run],
  shape: Shape,
  stored: [u8],
  changes: [u8],
  is_missing: Bool,
) -> Bool {
  spec job = Removal {
    kept: :part(kept),
    allowed: :part(allowed),
    shape,
    stored,
    changes,
    is_missing,
  }

  proved require Update { runs: kept, stored, changes }.can_go_ahead()
  proved require are_runs(allowed) and job.is_of_a_mask()
  decreases kept.size
  claim result == job.strands_field()

  proof update_model.strands_by_slot(job)
  (in_stored, in_changes) = (Source.of(stored), Source.of(changes))
  var in_kept = Walk.of(kept), in_allowed = Walk.of(allowed)
  for slot in 0..in_stored.slot_count {
    invariant in_kept.can_reach(kept, slot) and in_allowed.can_reach(allowed, slot)
    invariant every done in 0..slot { not job.strands_in(done) }

    proof update_model.strands_simply(job, slot)
    value = in_stored.field(slot)
    if value.is_empty() { continue }
    match in_allowed.to(slot) {
      :nothing => if is_missing { return true }
      :everything => {}
      :part(allowed_inside) => {
        :part(kept_inside) = in_kept.to(slot) else continue
        inner = shape.inside(slot) else panic("a mask only goes into its schema's tables")
        changed = in_changes.field(slot)
        is_gone = is_missing or (shape is :list(_) and changed.is_empty())

        // allow(deep-input): runs are no deeper than their schema.
        if strands_field(kept_inside, allowed_inside, inner, value, changed, is_gone) {
          return true
        }
      }
    }
  }

  false
}
