fn only(slot: Slot, inner: Selection = :everything) -> Selection {
  :part(Map.of_pairs([(slot, inner)]), :nothing)
}

fn in_every_slot(inner: Selection) -> Selection { :part(Map(), inner) }

test "a named slot in a union also gets what the wildcard selects" {
  both = union(only(2, only(0)), in_every_slot(only(1)))
  expect both.inside(2).inside(0) is :everything and both.inside(2).inside(1) is :everything
  expect both.inside(3).inside(0) is :nothing and both.inside(3).inside(1) is :everything
}

test "an intersection keeps a table that both sides go into" {
  common = intersection(only(2, only(0)), in_every_slot(only(1)))
  expect common.inside(2) is :part(_, _) and common.inside(3) is :nothing
  expect common.inside(2).inside(0) is :nothing and common.inside(2).inside(1) is :nothing
}

test "removing a subtree leaves the tables around it" {
  rest = all_except(only(2, only(0)))
  expect rest.inside(2).inside(0) is :nothing
  expect rest.inside(2).inside(1) is :everything and rest.inside(3) is :everything
}

test "a union of many has each of them" {
  count = each(0..6)
  all = union_of(List.filled_by(count, slot => only(slot)))
  for slot in 0..7 { expect (all.inside(slot) is :everything) == (slot < count) }
}
