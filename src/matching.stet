// Finds what a path matches in a schema.

part of selection

// Runs a path as a nondeterministic automaton, so that `**` needs no backtracking. A state is a
// number of links that may have been matched. `states` has a rising list of them for each table on
// the way down.
type Matcher {
  links: [Link],
  is_exclusion: Bool,
  builder: Builder,
  states: List<Size>,
  has_matched: Bool = false,
}

// An inclusion selects what it matches, and an exclusion selects everything else. Returns none if
// the pattern matches nothing.
pub fn select(root: Shape, pattern: Pattern) -> Selection? {
  Pattern { links, is_exclusion } = pattern
  if links.is_empty() {
    return if is_exclusion { nothing() } else { everything() }
  }

  var matcher = Matcher { links, is_exclusion, builder: Builder.new(8), states: [0] }
  matcher.add_table(root, 0)
  if not matcher.has_matched { return none }
  (take matcher.builder).finish()
}

// Adds the runs of a table whose states are those from `from` on.
fn Matcher.add_table(edit self, shape: Shape, from: Size) {
  proved require from <= @states.size
  claim @states.size == old @states.size

  var done: Size = 0
  match shape {
    :record(fields) => {
      if @states[from..] is [state] and @link(state) is Link { step: :name(name), is_deep: false } {
        // Only one field can match, so the others needn't be tried.
        slot = find_field(fields, name) else return @add_unmatched(0, no_end)
        @add_unmatched(0, slot)
        @add_slots(slot, slot + 1, fields[slot].1, :name(name), from)
        return @add_unmatched(slot + 1, no_end)
      }

      for slot, (name, field_shape) in fields {
        @add_slots(slot, slot + 1, field_shape, :name(name), from)
      }

      // A field from a later version of the schema has no known name or contents. Only a wildcard
      // at the end of the path can match it.
      @add_slots(fields.size, no_end, :bytes, :any_one, from)
    }
    :list(item_shape) => {
      while @next_position(from, done) is some(slot) {
        @add_slots(done, slot, item_shape, :any_one, from)
        @add_slots(slot, slot + 1, item_shape, :position(slot), from)
        done = slot + 1
      }

      @add_slots(done, no_end, item_shape, :any_one, from)
    }
    :bool | :int | :float | :text | :bytes => @add_unmatched(0, no_end)
  }
}

inline fn Matcher.link(self, state: Size) -> read Link {
  @links.get(state) else panic("a state that has finished the path isn't kept")
}

// The first position from `lowest` on that one of the states names.
fn Matcher.next_position(self, from: Size, lowest: Size) -> Slot? {
  proved require from <= @states.size

  var found: Slot? = none
  for state in @states[from..] {
    if @link(state).step is :position(slot) and lowest <= slot < (found else no_end) {
      found = slot
    }
  }

  found
}

// Adds slots that the path treats alike. `:any_one` stands for slots that it doesn't name.
inline fn Matcher.add_slots(
  edit self,
  start: Size,
  end: Size,
  shape: Shape,
  slot: Step,
  from: Size,
) {
  if start >= end { return }

  // The states rise, so the last is the only one that can finish the path.
  inner = @states.size
  if @states.last() is some(last) and last + 1 == @links.size and accepts(@link(last), slot) {
    @has_matched = true
    if not @is_exclusion { @builder.add_whole(start, end) }
    return
  }

  if shape is :record(_) | :list(_) {
    for index in from..inner {
      state = @states[index]
      link = @link(state)
      if link.is_deep and (@states.size == inner or @states.last() != state) { @states.push(state) }
      if accepts(link, slot) { @states.push(state + 1) }
    }
  }

  if @states.size == inner { return @add_unmatched(start, end) }

  spec before = @builder
  opened = @builder.open(start, end)
  @add_table(shape, inner)
  @builder.close(opened, keeps_empty: @is_exclusion, before: proof_only(before))
  @states.truncate(inner)
}

inline fn Matcher.add_unmatched(edit self, start: Size, end: Size) {
  if @is_exclusion { @builder.add_whole(start, end) }
}

inline fn accepts(link: Link, slot: Step) -> Bool { link.step is :any_one or link.step == slot }
