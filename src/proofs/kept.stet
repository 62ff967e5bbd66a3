// Lemmas about what's kept inside a place.

part of selection

pub proof fn goes_further(kept: Kept, place: Place, further: Place) {
  decreases place.depth()
  claim kept.at(place.then(further)) == kept.at(place).at(further)

  if kept is :part(runs) and place is :inside(slot, rest) {
    goes_further(kept_of(runs, slot), rest, further)
  }
}

pub spec fn keeps_all_of(kept: Kept, place: Place) -> Bool {
  every further: Place { kept.has(place.then(further)) }
}

pub proof fn has_all_inside(kept: Kept) {
  claim every place: Place { keeps_all_of(kept, place) == kept.at(place).has_all() } by {
    prove every further: Place { kept.has(place.then(further)) == kept.at(place).has(further) } by {
      goes_further(kept, place, further)
    }
  }
}

pub proof fn is_kept_whole(kept: Kept, place: Place) {
  claim if kept.at(place) is :everything { keeps_all_of(kept, place) }
}

pub proof fn fits_inside(kept: Kept, shape: Shape, slot: Slot) {
  require kept.fits(shape)
  claim kept.of_slot(slot).fits(shape.of_slot(slot))
  claim kept.of_slot(slot) is not :part(_) or shape.of_slot(slot).is_table()

  prove every place: Place {
    not kept.of_slot(slot).opens(place) or shape_at(shape.of_slot(slot), place).is_table()
  } by {
    prove not kept.opens(:inside(slot, place)) or shape_at(shape, :inside(slot, place)).is_table()
  }

  prove not kept.of_slot(slot).opens(:here) or shape_at(shape.of_slot(slot), :here).is_table()
}
