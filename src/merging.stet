// The union and the intersection of selections.

part of selection

pub type Merge = union | intersection

// Whether `merged` has the places that either has, or that both have. It opens no new ones.
pub spec fn is_merged(merge: Merge, merged: Kept, a: Kept, b: Kept) -> Bool {
  opaque

  every place: Place {
    merged.has(place)
        == (if merge is :union {
          a.has(place) or b.has(place)
        } else {
          a.has(place) and b.has(place)
        })
      and (not merged.opens(place) or a.opens(place) or b.opens(place))
  }
}

// A merge writes the same runs, at the same cost, whichever selection comes first.
pub fn union(a: Selection, b: Selection, edit budget: Budget) -> Selection fails TooLarge {
  claim if succeeds { is_merged(:union, result.kept(), a.kept(), b.kept()) }
  claim if succeeds { result.is_paid_for(old budget, budget) }

  if a.runs.is_empty() { return copy_of(b, edit budget) }
  if b.runs.is_empty() { return copy_of(a, edit budget) }

  var builder = Builder.new(a.runs.size + b.runs.size, budget)
  builder.add_union(a.runs, b.runs)
  builder.finish(edit budget)
}

pub fn intersection(a: Selection, b: Selection, edit budget: Budget) -> Selection fails TooLarge {
  claim if succeeds { is_merged(:intersection, result.kept(), a.kept(), b.kept()) }
  claim if succeeds { result.is_paid_for(old budget, budget) }

  if has_every_slot(a.runs) { return copy_of(b, edit budget) }
  if has_every_slot(b.runs) { return copy_of(a, edit budget) }

  var builder = Builder.new(a.runs.size + b.runs.size, budget)
  builder.add_intersection(a.runs, b.runs)
  builder.finish(edit budget)
}

// Uses up the selections. It merges by halves, so that a long list doesn't copy the growing result
// once for each item. Once two halves are merged, their room is free again.
pub fn merge_all(merge: Merge, edit selections: [Selection], edit budget: Budget) -> Selection
    fails TooLarge {
  decreases selections.size
  claim if succeeds and merge is :union {
    every place: Place {
      place is :here or result.has(place) == any each in old selections { each.has(place) }
    }
  }

  claim if succeeds and merge is :intersection {
    every place: Place {
      result.has(place) == every each in old selections { each.has(place) }
    }
  }

  claim if succeeds {
    every place: Place {
      place is :here or not result.opens(place) or any each in old selections { each.opens(place) }
    }
  }

  claim if succeeds { result.is_made_from(old selections, old budget, budget) }

  if selections.is_empty() {
    return match merge {
      :union => nothing()
      :intersection => everything(edit budget)
    }
  }

  if selections.size == 1 { return replace(edit selections[0], nothing()) }
  (half, room) = (selections.size / 2, budget.room)
  first = merge_all(merge, edit selections[..half], edit budget)
  second = merge_all(merge, edit selections[half..], edit budget)
  halves = room - budget.room
  merged = match merge {
    :union => union(first, second, edit budget)
    :intersection => intersection(first, second, edit budget)
  }

  budget.release(halves)
  merged
}

pub spec fn count_runs(selections: [Selection]) -> Int { selections.sum(each => each.runs.size) }

// Whether this is paid for, or else takes the place of selections that were.
pub spec fn Selection.is_made_from(
  self,
  parts: [Selection],
  before: Budget,
  after: Budget,
) -> Bool {
  after.room <= before.room and @runs.size <= count_runs(parts) + before.room - after.room
}

// Each pass adds the next slots that either side has, up to where a run begins or ends.
fn Builder.add_union(edit self, first: [Run], second: [Run]) fails TooLarge {
  proved require are_in_order(first, @depth, 0, no_end) and are_in_order(second, @depth, 0, no_end)
  proved require @done == 0
  decreases first.size
  spec job = Merging { merge: :union, a: first, b: second }
  claim if succeeds { @continues(old self) and job.gives(@table) }

  var a = first, b = second, done: Size = 0
  spec var a_from = 0
  spec var b_from = 0
  while not a.is_empty() and not b.is_empty() {
    invariant @continues(old self) and @has_merged(job, done)
    invariant are_left(a, first, @depth, a_from)
      and a_from <= done
      and (a.size == 0 or done < a[0].end)
    invariant are_left(b, second, @depth, b_from)
      and b_from <= done
      and (b.size == 0 or done < b[0].end)
    decreases no_end - done

    @budget.work(1)
    proof first_run(a, first, @depth, a_from)
    proof first_run(b, second, @depth, b_from)
    spec before = self
    spec was_done = done
    (a_start, b_start) = (max(a[0].start, done), max(b[0].start, done))
    if a_start < b_start {
      done = min(a[0].end, b_start)
      @add_copy(a, a_start, done)
    } else if b_start < a_start {
      done = min(b[0].end, a_start)
      @add_copy(b, b_start, done)
    } else {
      done = min(a[0].end, b[0].end)
      if a[0].is_whole or b[0].is_whole {
        @add_whole(a_start, done)
      } else {
        opened = @open(a_start, done)

        // allow(deep-input): runs are no deeper than their schema.
        @add_union(inner_runs(a), inner_runs(b))
        spec inner = @table
        proof closes_merged(:union, inner, kept_by_first(a), kept_by_first(b))
        @close(opened, keeps_empty: true, before: proof_only(before))
      }
    }

    proof merges_more(job, before, self, was_done, min(a_start, b_start), done)
    if a[0].end <= done {
      spec a_from = a[0].end
      a = later_runs(a)
    }

    if b[0].end <= done {
      spec b_from = b[0].end
      b = later_runs(b)
    }
  }

  proof first_run(a, first, @depth, a_from)
  proof first_run(b, second, @depth, b_from)
  spec longer = if a.size == 0 { second } else { first }
  spec var from = if a.size == 0 { b_from } else { a_from }

  var rest = if a.is_empty() { b } else { a }
  while not rest.is_empty() {
    invariant are_left(rest, longer, @depth, from) and (rest.size == 0 or done < rest[0].end)
    decreases rest.size

    @budget.work(1)
    proof first_run(rest, longer, @depth, from)
    spec before = self
    start = max(rest[0].start, done)
    @add_copy(rest, start, rest[0].end)
    proof merges_more(job, before, self, max(from, done), start, rest[0].end)
    spec from = rest[0].end
    rest = later_runs(rest)
  }

  proof merges_all(job, self, max(from, done))
}

// Each pass adds the slots that two runs share, and drops the run that ends first.
fn Builder.add_intersection(edit self, first: [Run], second: [Run]) fails TooLarge {
  proved require are_in_order(first, @depth, 0, no_end) and are_in_order(second, @depth, 0, no_end)
  proved require @done == 0
  decreases first.size
  spec job = Merging { merge: :intersection, a: first, b: second }
  claim if succeeds { @continues(old self) and job.gives(@table) }

  var a = first, b = second
  spec var a_from = 0
  spec var b_from = 0
  spec var done = 0
  while not a.is_empty() and not b.is_empty() {
    invariant @continues(old self) and @has_merged(job, done)
    invariant done <= max(a_from, b_from) and every slot in done..max(a_from, b_from) {
      kept_of(first, slot) is :nothing or kept_of(second, slot) is :nothing
    }

    decreases a.size + b.size

    @budget.work(1)
    proof first_run(a, first, @depth, a_from)
    proof first_run(b, second, @depth, b_from)
    spec before = self
    (start, end) = (max(a[0].start, b[0].start), min(a[0].end, b[0].end))

    if start < end {
      if a[0].is_whole {
        @add_copy(b, start, end)
      } else if b[0].is_whole {
        @add_copy(a, start, end)
      } else {
        opened = @open(start, end)

        // allow(deep-input): runs are no deeper than their schema.
        @add_intersection(inner_runs(a), inner_runs(b))
        spec inner = @table
        proof closes_merged(:intersection, inner, kept_by_first(a), kept_by_first(b))
        @close(opened, keeps_empty: true, before: proof_only(before))
      }

      proof merges_more(job, before, self, done, start, end)
      spec done = end
    }

    if a[0].end == end {
      spec a_from = a[0].end
      a = later_runs(a)
    }

    if b[0].end == end {
      spec b_from = b[0].end
      b = later_runs(b)
    }
  }

  proof merges_all(job, self, done)
}
