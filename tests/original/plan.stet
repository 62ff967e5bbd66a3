// A selection, compiled into the moves that trim a table.

import ../../src/format { Slot }
import ./selection { Selection }

// The runs are in order and don't overlap. A slot that's in none of them is dropped.
pub type Plan { pub readonly runs: List<Run> }
  claim every i in 0..@runs.size {
    every j in 0..i { @runs[j].end <= @runs[i].start }
  }
  claim every run in @runs { run.start < run.end }

// The slots from `start` up to `end`. Each is trimmed by `inner`, or if that's none, they're all
// copied in one move.
pub data Run { start: Size, end: Size, inner: Plan? }

// One more than any slot.
const no_end = 1 << 32

// Whether the field at a place is left after trimming. The table itself always is.
pub spec fn Plan.keeps(self, place: [Slot]) -> Bool {
  decreases place.size

  place.size == 0 or any run in @runs {
    run.start <= place[0] < run.end
      and if run.inner is some(inner) { inner.keeps(place[1..]) } else { true }
  }
}

// Whether the plan is finished for the slots before `end`, and has nothing for the rest.
spec fn Plan.follows(self, selection: Selection, end: Int) -> Bool {
  (every run in @runs { run.end <= end }) and every place: [Slot] {
    place.size == 0 or @keeps(place) == (place[0] < end and selection.has(place))
  }
}

pub fn Plan.new(selection: Selection) -> Plan {
  claim every place: [Slot] {
    place.size == 0 or result.keeps(place) == selection.has(place)
  }

  var plan = Plan { runs: [] }
  :part(named, others) = selection else {
    // allow(may-not-terminate): `add` calls back only with a part of this selection, and a
    // selection is no deeper than its schema.
    plan.add(0, no_end, selection)
    return plan
  }

  var next = 0
  slots = named.keys().sorted()
  for index, slot in slots {
    invariant next == if index == 0 { 0 } else { slots[index - 1] + 1 }
    invariant plan.follows(selection, next)

    plan.add(next, slot, others)
    plan.add(slot, slot + 1, selection.inside(slot))
    next = slot + 1
  }

  plan.add(next, no_end, others)
  plan
}

fn Plan.add(edit self, start: Size, end: Size, selection: Selection) {
  proved require every run in @runs { run.end <= start }
  claim every run in @runs { run.end <= max(start, end) }
  claim every place: [Slot] {
    place.size == 0
      or @keeps(place)
        == ((old self).keeps(place) or (start <= place[0] < end and selection.has(place[1..])))
  }

  if start >= end or selection is :nothing { return }

  if selection is :part(_, _) {
    inner = Plan.new(selection)
    if not inner.copies_everything() {
      @runs.push(Run { start, end, inner })
      return
    }
  }

  if edit @runs.last() is some(last) and last.end == start and last.inner is none {
    last.end = end
  } else {
    @runs.push(Run { start, end, inner: none })
  }
}

fn Plan.copies_everything(self) -> Bool {
  claim if result {
    every place: [Slot] { @keeps(place) }
  }

  @runs is [Run { start: 0, end, inner: none }] and end == no_end
}
