// Why filling the gaps between a table's runs gives its complement.

part of selection

spec fn is_complement(others: Kept, kept: Kept) -> Bool {
  opaque

  every place: Place { is_complement_at(others, kept, place) }
}

spec fn complements_slots(others: [Run], runs: [Run], end: Int) -> Bool {
  every slot in 0..end { is_complement(kept_of(others, slot), kept_of(runs, slot)) }
}

// Whether the table is the complement of `runs` for the slots before `end`, and has nothing after.
spec fn Builder.has_complemented(self, runs: [Run], end: Int) -> Bool {
  @done <= end <= no_end and complements_slots(@table, runs, end)
}

// Adds the slots from `start` up to `end` whole, since `runs` keep nothing of them.
proof fn fills_gap(runs: [Run], before: Builder, after: Builder, start: Int, end: Int) {
  require before.has_complemented(runs, start), start <= end <= no_end
  require after.has_added(before, start, end, :everything)
  require every slot in start..end { kept_of(runs, slot) is :nothing }
  claim after.has_complemented(runs, end)
}

proof fn complements_table(others: [Run], runs: [Run]) {
  require complements_slots(others, runs, no_end)
  claim every place: Place {
    place is :here or is_complement_at(:part(others), :part(runs), place)
  }
}

// A table has all just if each of its slots does.
proof fn has_all_slots(kept: Kept) {
  claim kept.has_all() == every slot in 0..no_end { kept.of_slot(slot).has_all() }

  prove every slot in 0..no_end {
    every place: Place {
      kept.has(:inside(slot, place)) == kept.of_slot(slot).has(place)
    }
  }
}

// The inner runs are empty just if the table loses nothing, and then it's rightly dropped.
proof fn closes_complement(others: [Run], runs: [Run]) {
  require complements_slots(others, runs, no_end)
  require others.size == 0
    or (others[0].start < others[0].end <= no_end and others[0].inner_size < others.size)
  claim is_complement(closed(others, false), :part(runs))

  complements_table(others, runs)
  has_all_slots(:part(runs))

  if others.size > 0 { prove kept_of(others, others[0].start) is not :nothing }
}
