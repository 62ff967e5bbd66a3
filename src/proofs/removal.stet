// The steps by which the code finds an excluded field in an item that the changes lack.

part of update_model

// Whether the runs could be a mask's, for this shape.
pub spec fn Removal.is_of_a_mask(self) -> Bool {
  @kept.fits(@shape) and every place: Place { not @kept.has(place) or @allowed.has(place) }
}

pub spec fn Removal.inside(self, slot: Int) -> Removal {
  Removal {
    kept: @kept.of_slot(slot),
    allowed: @allowed.of_slot(slot),
    shape: @shape.of_slot(slot),
    stored: field(@stored, slot),
    changes: field(@changes, slot),
    is_missing: @is_missing or (@shape is :list(_) and field(@changes, slot).size == 0),
  }
}

// Whether the field in this slot would be stranded, or one inside it.
pub spec fn Removal.strands_in(self, slot: Slot) -> Bool {
  opaque

  @strands_at(:here, slot) or @inside(slot).strands_field()
}

proof fn strands_below(job: Removal, slot: Slot) {
  claim every table: Place {
    every last: Slot {
      job.strands_at(:inside(slot, table), last) == job.inside(slot).strands_at(table, last)
    }
  }
}

pub proof fn strands_by_slot(job: Removal) {
  require job.is_of_a_mask(), job.kept is :part(_)
  claim job.strands_field() == any slot in 0..slots_in(job.stored) { job.strands_in(slot) }

  prove every table: Place {
    every last: Slot {
      if job.strands_at(table, last) {
        any slot in 0..slots_in(job.stored) { job.strands_in(slot) }
      }
    }
  } by {
    if job.strands_at(table, last) {
      if table is :inside(slot, rest) { strands_simply(job, slot) }
    }
  }

  prove every slot in 0..slots_in(job.stored) {
    if job.strands_in(slot) { job.strands_field() }
  } by {
    strands_below(job, slot)
  }
}

// Only a slot that's present, and that both sets of runs go into, has to be searched.
pub proof fn strands_simply(job: Removal, slot: Slot) {
  require job.is_of_a_mask(), job.kept is :part(_)

  spec inner = job.inside(slot)
  claim inner.is_of_a_mask() and (inner.kept is not :part(_) or inner.shape.is_table())
  claim job.strands_in(slot)
    == (inner.stored.size > 0
      and if inner.allowed is :nothing {
        job.is_missing
      } else {
        inner.allowed is :part(_) and inner.kept is :part(_) and inner.strands_field()
      })

  selection.fits_inside(job.kept, job.shape, slot)
  prove every place: Place { not inner.kept.has(place) or inner.allowed.has(place) } by {
    prove not job.kept.has(:inside(slot, place)) or job.allowed.has(:inside(slot, place))
  }

  if inner.stored.size == 0 or inner.allowed is not :part(_) or inner.kept is not :part(_) {
    prove every table: Place {
      every last: Slot { not inner.strands_at(table, last) }
    } by {
      holds_nothing(inner.stored, table)
      selection.goes_further(inner.allowed, table, :inside(last, :here))
      prove not inner.kept.has(table.then(:inside(last, :here)))
        or inner.allowed.has(table.then(:inside(last, :here)))
    }
  }
}
