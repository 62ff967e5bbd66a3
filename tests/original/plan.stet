// A selection, compiled into the moves that trim a table.

import ../../src/format { Slot }
import ./selection { Selection }

// The runs are in order and don't overlap. A slot that's in none of them is dropped.
pub type Plan { pub readonly runs: List<Run> }
  claim every run in @runs { run.start < run.end }

// The slots from `start` up to `end`. Each is trimmed by `inner`, or if that's none, they're all
// copied in one move.
pub data Run { start: Size, end: Size, inner: Plan? }

// One more than any slot.
const no_end = 1 << 32

pub fn Plan.new(selection: Selection) -> Plan {
  var plan = Plan { runs: [] }
  :part(named, others) = selection else {
    // allow(may-not-terminate): `add` calls back only with a part of this selection, and a
    // selection is no deeper than its schema.
    plan.add(0, no_end, selection)
    return plan
  }

  var next = 0
  slots = named.keys().sorted()
  for slot in slots {
    plan.add(next, slot, others)
    plan.add(slot, slot + 1, selection.inside(slot))
    next = slot + 1
  }

  plan.add(next, no_end, others)
  plan
}

fn Plan.add(edit self, start: Size, end: Size, selection: Selection) {
  if start >= end or selection is :nothing { return }

  if selection is :part(_, _) {
    inner = Plan.new(selection)
    if not inner.copies_everything() {
      @runs.push(Run { start, end, inner })
      return
    }
  }

  if edit @runs.last() is some(last) and last.end == start and last.inner is none {
    last.end = end
  } else {
    @runs.push(Run { start, end, inner: none })
  }
}

fn Plan.copies_everything(self) -> Bool {
  @runs is [Run { start: 0, end, inner: none }] and end == no_end
}
