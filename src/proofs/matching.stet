// Why the matcher finds just what a path covers.

part of selection

// The matcher's question about one table: which of its places do the links cover, from any of these
// states on?
pub spec data Search { links: List<Link>, states: List<Int>, shape: Shape }

pub spec fn Search.covers(self, place: Place) -> Bool {
  any state in @states { links_cover(@links, state, @shape, place) }
}

pub spec fn Search.reaches(self, place: Place) -> Bool {
  any further: Place { @covers(place.then(further)) }
}

spec fn Search.selects(self, place: Place, is_exclusion: Bool) -> Bool {
  if is_exclusion { not @covers(place) } else { @reaches(place) }
}

pub spec fn Search.is_answered(self, kept: Kept, is_exclusion: Bool) -> Bool {
  kept.fits(@shape) and every place: Place {
    place is :here or kept.has(place) == @selects(place, is_exclusion)
  }
}

spec fn Search.is_answered_in(self, slot: Slot, kept: Kept, is_exclusion: Bool) -> Bool {
  opaque

  kept.fits(@shape.of_slot(slot)) and every place: Place {
    kept.has(place) == @selects(:inside(slot, place), is_exclusion)
  }
}

spec fn Search.matches_in(self, slot: Slot) -> Bool {
  opaque

  any place: Place { @covers(:inside(slot, place)) }
}

spec fn are_rising(states: [Int], limit: Int) -> Bool {
  every j in 0..states.size {
    0 <= states[j] < limit and every i in 0..j { states[i] < states[j] }
  }
}

spec fn Search.is_under_way(self) -> Bool {
  @shape.is_table()
    and @shape.is_well_named()
    and @states.size > 0
    and are_rising(@states, @links.size)
}

// Whether `step` can stand for each of these slots, which all have this shape.
spec fn Search.treats_alike(self, start: Int, end: Int, shape: Shape, step: Step) -> Bool {
  every slot in start..end {
    @shape.of_slot(slot) == shape and every state in @states {
      0 <= state < @links.size
        and @links[state].step.names(@shape, slot) == accepts(@links[state], step)
    }
  }
}

spec fn Search.misses(self, start: Int, end: Int) -> Bool {
  every slot in max(start, 0)..min(end, no_end) { not @matches_in(slot) }
}

spec fn next_states(links: [Link], states: [Int], step: Step) -> [Int] {
  decreases states.size

  if states.size == 0 { return [] }
  state = states[states.size - 1]
  earlier = next_states(links, states[..states.size - 1], step)
  if not (0 <= state < links.size) { return earlier }
  stays = links[state].is_deep and (earlier.size == 0 or earlier[earlier.size - 1] != state)
  staying = if stays { earlier + [state] } else { earlier }
  if accepts(links[state], step) { staying + [state + 1] } else { staying }
}

// The search inside a slot that doesn't finish the path.
spec fn Search.next(self, shape: Shape, step: Step) -> Search {
  states: [Int] = if shape.is_table() { next_states(@links, @states, step) } else { [] }
  Search { links: @links, states, shape }
}

spec fn Search.leads_to(self, next: Search, slot: Slot) -> Bool {
  next.shape == @shape.of_slot(slot)
    and every place: Place { @covers(:inside(slot, place)) == next.covers(place) }
}

spec fn Matcher.search(self, shape: Shape, from: Int) -> Search {
  Search { links: @links, states: @states[max(0, min(from, @states.size))..], shape }
}

// Whether the only change since `before` is to answer the search for these slots.
spec fn Matcher.has_answered(self, before: Matcher, search: Search, start: Int, end: Int) -> Bool {
  @links == before.links
    and @is_exclusion == before.is_exclusion
    and @states == before.states
    and @builder.continues(before.builder)
    and @builder.done <= end
    and @has_matched == (before.has_matched or not search.misses(start, end))
    and (every slot in 0..start {
      kept_of(@builder.table, slot) == kept_of(before.builder.table, slot)
    })
    and every slot in max(start, 0)..min(end, no_end) {
      search.is_answered_in(slot, kept_of(@builder.table, slot), @is_exclusion)
    }
}

// The last state's link is the path's last, and it accepts these slots.
proof fn finishes(search: Search, start: Int, end: Int, shape: Shape, step: Step) {
  require 0 <= start < end <= no_end,
    search.is_under_way(),
    search.treats_alike(start, end, shape, step)
  require search.states[search.states.size - 1] == search.links.size - 1,
    accepts(search.links[search.links.size - 1], step)
  claim search.matches_in(start)
  claim every slot in start..end {
    search.is_answered_in(slot, :everything, false) and search.is_answered_in(slot, :nothing, true)
  }

  prove every slot in start..end {
    search.matches_in(slot)
      and search.is_answered_in(slot, :everything, false)
      and search.is_answered_in(slot, :nothing, true)
  } by {
    prove search.covers(:inside(slot, :here))

    unfold search.is_answered_in(slot, :everything, false)
  }
}

proof fn next_states_rise(links: [Link], states: [Int], step: Step) {
  require are_rising(states, links.size)
  decreases states.size

  spec next = next_states(links, states, step)
  claim if states.size == 0 {
    next.size == 0
  } else {
    are_rising(
      next,
      states[states.size - 1] + if accepts(links[states[states.size - 1]], step) { 2 } else { 1 },
    )
  }

  if states.size > 0 { next_states_rise(links, states[..states.size - 1], step) }
}

proof fn next_states_cover(links: [Link], states: [Int], step: Step, shape: Shape, place: Place) {
  require every state in states { 0 <= state < links.size }
  decreases states.size
  claim (any next in next_states(links, states, step) { links_cover(links, next, shape, place) })
    == any state in states {
      (accepts(links[state], step) and links_cover(links, state + 1, shape, place))
        or (links[state].is_deep and links_cover(links, state, shape, place))
    }

  if states.size > 0 {
    next_states_cover(links, states[..states.size - 1], step, shape, place)
  }
}

// The path isn't finished by these slots, so it covers what the next states do.
proof fn goes_on(search: Search, start: Int, end: Int, shape: Shape, step: Step) {
  require 0 <= start < end <= no_end,
    search.is_under_way(),
    search.treats_alike(start, end, shape, step)
  require search.states[search.states.size - 1] < search.links.size - 1
    or not accepts(search.links[search.links.size - 1], step)

  spec next = search.next(shape, step)
  claim if next.states.size == 0 { search.misses(start, end) } else { next.is_under_way() }
  claim every slot in start..end { search.leads_to(next, slot) }

  next_states_rise(search.links, search.states, step)
  prove every slot in start..end { search.leads_to(next, slot) } by {
    prove every place: Place { search.covers(:inside(slot, place)) == next.covers(place) } by {
      next_states_cover(search.links, search.states, step, shape, place)
    }
  }
}

// Answering for every slot answers for the table.
proof fn answers_table(search: Search, before: Matcher, after: Matcher) {
  require search.is_under_way(), after.has_answered(before, search, 0, no_end)

  spec table = after.builder.table
  claim search.is_answered(:part(table), after.is_exclusion)
  claim search.reaches(:here) == not search.misses(0, no_end)
  claim after.is_exclusion or search.reaches(:here) == (table.size > 0)

  prove every place: Place {
    place is :here
      or (Kept.part(table).has(place) == search.selects(place, after.is_exclusion)
        and (not Kept.part(table).opens(place) or shape_at(search.shape, place).is_table()))
  }

  prove every slot in 0..no_end {
    (not search.matches_in(slot) or search.reaches(:here))
      and (after.is_exclusion or search.matches_in(slot) == (kept_of(table, slot) is not :nothing))
  } by {
    reaches_slot(search, slot)
  }

  prove every place: Place { not search.covers(place) or not search.misses(0, no_end) }

  if table.size > 0 { prove kept_of(table, table[0].start) is not :nothing }
}

proof fn reaches_slot(search: Search, slot: Slot) {
  claim search.reaches(:inside(slot, :here)) == search.matches_in(slot)
  claim if search.matches_in(slot) { search.reaches(:here) }
}

proof fn reaches_inside(search: Search, next: Search, slot: Slot, place: Place) {
  require search.leads_to(next, slot)
  claim search.reaches(:inside(slot, place)) == next.reaches(place)
}

// The answer inside some slots gives the answer for them.
proof fn answers_slots(
  search: Search,
  next: Search,
  start: Int,
  end: Int,
  inner: [Run],
  is_exclusion: Bool,
) {
  require 0 <= start < end <= no_end, every slot in start..end { search.leads_to(next, slot) }
  require next.is_under_way(), next.is_answered(:part(inner), is_exclusion)
  require is_exclusion or next.reaches(:here) == (inner.size > 0),
    inner.size != 1 or inner[0].inner_size == 0
  claim search.misses(start, end) == not next.reaches(:here)
  claim every slot in start..end {
    search.is_answered_in(slot, closed(inner, is_exclusion), is_exclusion)
  }

  closing(inner, is_exclusion)
  prove every slot in start..end { search.matches_in(slot) == next.reaches(:here) }

  prove every slot in start..end {
    search.is_answered_in(slot, closed(inner, is_exclusion), is_exclusion)
  } by {
    prove every place: Place {
      closed(inner, is_exclusion).has(place) == search.selects(:inside(slot, place), is_exclusion)
    } by {
      reaches_inside(search, next, slot, place)
    }
  }
}
