// Why a Builder's runs stay in order, and keep what was added.

part of selection

proof fn widens(runs: [Run], depth: Int, from: Int, to: Int, earlier: Int, later: Int) {
  require are_in_order(runs, depth, from, to), earlier <= from, to <= later
  decreases runs.size
  claim are_in_order(runs, depth, earlier, later)

  if runs.size > 0 {
    widens(runs[1 + runs[0].inner_size..], depth, runs[0].end, to, runs[0].end, later)
  }
}

// Adding a run, with its inner runs, after a table's others.
proof fn appends(runs: [Run], run: Run, inner: [Run], from: Int) {
  require are_in_order(runs, run.depth, from, run.start), run.start < run.end
  require run.inner_size == inner.size, are_in_order(inner, run.depth + 1, 0, no_end)
  require if run.is_whole { inner.size == 0 } else { run.inner.describes(inner) }
  decreases runs.size

  spec longer = runs + ([run] + inner)
  claim are_in_order(longer, run.depth, from, run.end)
  claim every slot in 0..no_end {
    kept_of(longer, slot)
      == if not (run.start <= slot < run.end) {
        kept_of(runs, slot)
      } else if run.is_whole {
        Kept.everything
      } else {
        Kept.part(inner)
      }
  }

  if runs.size == 0 {} else {
    after = 1 + runs[0].inner_size
    appends(runs[after..], run, inner, runs[0].end)
  }
}

// The last of a list's runs may be an inner one.
proof fn last_run(runs: [Run], depth: Int, from: Int, to: Int) {
  require are_in_order(runs, depth, from, to)
  decreases runs.size
  claim runs.size == 0 or runs[runs.size - 1].depth >= depth

  if runs.size > 0 {
    last_run(runs[1..1 + runs[0].inner_size], depth + 1, 0, no_end)
    last_run(runs[1 + runs[0].inner_size..], depth, runs[0].end, to)
  }
}

spec fn lengthened(runs: [Run], end: Size) -> [Run] {
  require runs.size > 0

  runs.with_item_at(runs.size - 1, Run { ..runs[runs.size - 1], end })
}

// Joining some slots to the last run.
proof fn lengthens(runs: [Run], depth: Int, from: Int, start: Int, end: Size) {
  require are_in_order(runs, depth, from, start), start < end, runs.size > 0
  require runs[runs.size - 1].end == start,
    runs[runs.size - 1].depth == depth,
    runs[runs.size - 1].is_whole
  decreases runs.size

  spec longer = lengthened(runs, end)
  claim are_in_order(longer, depth, from, end)
  claim every slot in 0..no_end {
    kept_of(longer, slot) == if start <= slot < end { Kept.everything } else { kept_of(runs, slot) }
  }

  after = 1 + runs[0].inner_size
  last_run(runs[1..after], depth + 1, 0, no_end)
  if after < runs.size { lengthens(runs[after..], depth, runs[0].end, start, end) }
}

// No run is above its table.
proof fn stay_below(runs: [Run], depth: Int, from: Int, to: Int) {
  require are_in_order(runs, depth, from, to)
  decreases runs.size
  claim every at in 0..runs.size { runs[at].depth >= depth }

  if runs.size > 0 {
    stay_below(runs[1..1 + runs[0].inner_size], depth + 1, 0, no_end)
    stay_below(runs[1 + runs[0].inner_size..], depth, runs[0].end, to)
  }
}

spec fn joined(runs: [Run], earlier: Int, last: Int) -> [Run] {
  require 0 <= earlier < last < runs.size

  runs[..last].with_item_at(earlier, Run { ..runs[earlier], end: runs[last].end })
}

// Joining a table's last two runs, which differ only in their slots.
proof fn joins(runs: [Run], depth: Int, from: Int, to: Int, earlier: Int, last: Int) {
  require are_in_order(runs, depth, from, to), 0 <= earlier < last < runs.size
  require runs[earlier].depth == depth, earlier + 1 + runs[earlier].inner_size == last
  require runs[last] == Run { ..runs[earlier], start: runs[earlier].end, end: runs[last].end }
  require runs[earlier + 1..last] == runs[last + 1..]
  decreases runs.size

  spec shorter = joined(runs, earlier, last)
  claim are_in_order(shorter, depth, from, to)
  claim every slot in 0..no_end { kept_of(shorter, slot) == kept_of(runs, slot) }

  after = 1 + runs[0].inner_size
  stay_below(runs[1..after], depth + 1, 0, no_end)
  if earlier > 0 {
    joins(runs[after..], depth, runs[0].end, to, earlier - after, last - after)
  }
}

// Closing a run keeps the places that its inner runs do, and opens no others.
proof fn closing(inner: [Run], keeps_empty: Bool) {
  require inner.size != 1 or inner[0].inner_size == 0
  claim every place: Place {
    closed(inner, keeps_empty).has(place)
        == (Kept.part(inner).has(place) and (keeps_empty or inner.size > 0))
      and (not closed(inner, keeps_empty).opens(place) or Kept.part(inner).opens(place))
  }
}
