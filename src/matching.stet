// Finds what a path matches in a schema.

part of selection

// Runs a path as a nondeterministic automaton, so that `**` needs no backtracking. A state is a
// number of links that may have been matched. `states` has a rising list of them for each table on
// the way down.
type Matcher {
  links: [Link],
  is_exclusion: Bool,
  builder: Builder,
  states: List<Size>,
  has_matched: Bool = false,
}

// An inclusion selects what it matches, and an exclusion selects everything else. Returns none if
// the pattern matches nothing.
pub fn select(root: Shape, pattern: Pattern, edit budget: Budget) -> Selection? fails TooLarge {
  proved require root.is_table() and root.is_well_named()
  spec search = Search { links: pattern.links, states: [0], shape: root }
  claim if succeeds { (result is not none) == search.reaches(:here) }
  claim if succeeds and result is some(found) {
    search.is_answered(found.kept(), pattern.is_exclusion) and found.is_paid_for(old budget, budget)
  }

  Pattern { links, is_exclusion } = pattern
  if links.is_empty() {
    return if is_exclusion { nothing() } else { everything(edit budget) }
  }

  var matcher = Matcher { links, is_exclusion, builder: Builder.new(8, budget), states: [0] }
  spec before = matcher
  matcher.add_table(root, 0)
  proof answers_table(search, before, matcher)
  if not matcher.has_matched { return none }
  (take matcher.builder).finish(edit budget)
}

// Adds the runs of a table whose states are those from `from` on.
fn Matcher.add_table(edit self, shape: Shape, from: Size) fails TooLarge {
  spec search = (old self).search(shape, from)
  proved require from <= @states.size and search.is_under_way() and @builder.done == 0
  decreases (count_tables(shape), 0)
  claim if succeeds { @has_answered(old self, search, 0, no_end) }

  var done: Size = 0
  match shape {
    :record(fields) => {
      if @states[from..] is [state] and @link(state) is Link { step: :name(name), is_deep: false } {
        // Only one field can match, so the others needn't be gone into. Passing them is still work.
        found = find_field(fields, name)
        @builder.budget.pay_for_search(found else fields.size, name.size)
        slot = found else return @add_unmatched(0, no_end, proof_only(search))

        @add_unmatched(0, slot, proof_only(search))
        @add_slots(slot, slot + 1, fields[slot].1, :name(name), from, proof_only(search))
        return @add_unmatched(slot + 1, no_end, proof_only(search))
      }

      for slot, (name, field_shape) in fields {
        invariant @has_answered(old self, search, 0, slot)

        @add_slots(slot, slot + 1, field_shape, :name(name), from, proof_only(search))
      }

      // A field from a later version of the schema has no known name or contents. Only a wildcard
      // at the end of the path can match it.
      @add_slots(fields.size, no_end, :bytes, :any_one, from, proof_only(search))
    }
    :list(item_shape) => {
      while @next_position(from, done) is some(slot) {
        invariant done <= no_end and @has_answered(old self, search, 0, done)
        decreases no_end - done

        @add_slots(done, slot, item_shape, :any_one, from, proof_only(search))
        @add_slots(slot, slot + 1, item_shape, :position(slot), from, proof_only(search))
        done = slot + 1
      }

      @add_slots(done, no_end, item_shape, :any_one, from, proof_only(search))
    }
    :bool | :int | :float | :text | :bytes => panic("only a table is gone into")
  }
}

inline fn Matcher.link(self, state: Size) -> read Link {
  @links.get(state) else panic("a state that has finished the path isn't kept")
}

// The first position from `lowest` on that one of the states names.
fn Matcher.next_position(self, from: Size, lowest: Size) -> Slot? {
  proved require from <= @states.size and every state in @states[from..] { state < @links.size }
  claim if result is some(slot) { lowest <= slot }
  claim every state in @states[from..] {
    not (@links[state].step is :position(slot) and lowest <= slot < (result else no_end))
  }

  var found: Slot? = none
  for state in @states[from..] {
    if @link(state).step is :position(slot) and lowest <= slot < (found else no_end) {
      found = slot
    }
  }

  found
}

// Adds slots that the path treats alike. `:any_one` stands for slots that it doesn't name.
inline fn Matcher.add_slots(
  edit self,
  start: Size,
  end: Size,
  shape: Shape,
  slot: Step,
  from: Size,
  search: ProofOnly<Search>,
) fails TooLarge {
  proved require from <= @states.size
    and search == @search(search.shape, from)
    and search.is_under_way()
  proved require @builder.done <= start <= end <= no_end
    and search.treats_alike(start, end, shape, slot)
  decreases (count_tables(shape), 1)
  claim if succeeds { @has_answered(old self, search, start, end) }

  if start >= end { return }
  @builder.budget.pay_for_tries(
    @states.size - from,
    if slot is :name(name) { name.size } else { 0 },
  )

  // The states rise, so the last is the only one that can finish the path.
  inner = @states.size
  if @states.last() is some(last) and last + 1 == @links.size and accepts(@link(last), slot) {
    proof finishes(search, start, end, shape, slot)
    @has_matched = true
    if not @is_exclusion { @builder.add_whole(start, end) }
    proof keeps_within(old @builder.table, @builder.depth, 0, old @builder.done)
    return
  }

  proof goes_on(search, start, end, shape, slot)
  if shape is :record(_) | :list(_) {
    for index in from..inner {
      invariant @states == old @states + next_states(@links, search.states[..index - from], slot)

      state = @states[index]
      link = @link(state)
      if link.is_deep and (@states.size == inner or @states.last() != state) { @states.push(state) }
      if accepts(link, slot) { @states.push(state + 1) }
    }
  }

  spec next = search.next(shape, slot)
  prove search.states[..inner - from] == search.states
  if @states.size == inner { return @add_unmatched(start, end, search) }

  if @states.size > max_states { fail TooLarge {} }

  spec before = @builder
  opened = @builder.open(start, end)
  spec entered = self
  @add_table(shape, inner)
  proof answers_table(next, entered, self)
  proof answers_slots(search, next, start, end, @builder.table, @is_exclusion)
  @builder.close(opened, keeps_empty: @is_exclusion, before: proof_only(before))
  @states.truncate(inner)

  // `**.7.price` tries item 7 of every list on its way. If that left each of them split, many such
  // paths would multiply, though their positions only matter in one list.
  @builder.join_alike(opened)
}

inline fn Matcher.add_unmatched(edit self, start: Size, end: Size, search: ProofOnly<Search>)
    fails TooLarge {
  proved require @builder.done <= start <= end <= no_end and search.misses(start, end)
  claim if succeeds { @has_answered(old self, search, start, end) }

  proof keeps_within(@builder.table, @builder.depth, 0, @builder.done)
  if @is_exclusion { @builder.add_whole(start, end) }
}

inline fn accepts(link: Link, slot: Step) -> Bool { link.step is :any_one or link.step == slot }
