import ../../src/format { Slot }

fn part(named: List<(Slot, Selection)>, others: Selection = :nothing) -> Selection {
  :part(Map.of_pairs(named), others)
}

fn copying(start: Size, end: Size) -> Run { Run { start, end, inner: none } }

test "neighbors that are wholly selected move together" {
  plan = Plan.new(part([(4, :everything), (1, :everything), (0, :everything), (2, :everything)]))
  expect plan.runs == [copying(0, 3), copying(4, 5)]
}

test "a dropped slot splits a run" {
  expect Plan.new(part([(2, :nothing)], :everything)).runs == [copying(0, 2), copying(3, no_end)]
}

test "only a table that loses something is opened" {
  first_only = part([(0, :everything)])
  all_slots = part([(0, :everything)], part([], :everything))
  plan = Plan.new(part([(0, :everything), (1, all_slots), (2, first_only), (3, :everything)]))
  inner = Plan { runs: [copying(0, 1)] }
  expect plan.runs == [copying(0, 2), Run { start: 2, end: 3, inner }, copying(3, 4)]
}

test "the whole of a listing, or none of it" {
  expect Plan.new(:everything).runs == [copying(0, no_end)]
  expect Plan.new(:nothing).runs == []
}
