// Sets of places in a listing. A place is named by the slots that lead to it from the top.

import ../../src/format { Slot }

// `part` holds a table itself, and gives a selection for each slot in its map and then one for all
// the other slots. It's not the same as `nothing` even if every slot is, since the empty table
// stays. Applying two masks in turn leaves such tables, so their intersection has to as well.
pub type Selection = nothing | everything | part(Map<Slot, Selection>, Selection)

pub fn Selection.inside(self, slot: Slot) -> read Selection {
  :part(named, others) = self else return self
  named.get(slot) else others
}

// Whether the place is selected, even if not everything in it is.
pub spec fn Selection.has(self, place: [Slot]) -> Bool {
  decreases place.size

  match self {
    :nothing => false
    :everything => true
    :part(_, _) => place.size == 0 or @inside(place[0]).has(place[1..])
  }
}

// Whether the place is selected with everything in it, as it is by a path to it or to a table that
// holds it.
pub spec fn Selection.has_whole(self, place: [Slot]) -> Bool {
  decreases place.size

  match self {
    :nothing => false
    :everything => true
    :part(_, _) => place.size > 0 and @inside(place[0]).has_whole(place[1..])
  }
}

pub fn union(a: Selection, b: Selection) -> Selection {
  claim every place: [Slot] { result.has(place) == (a.has(place) or b.has(place)) }
  claim every place: [Slot] {
    result.has_whole(place) == (a.has_whole(place) or b.has_whole(place))
  }

  merge(:union, a, b)
}

pub fn intersection(a: Selection, b: Selection) -> Selection {
  claim every place: [Slot] { result.has(place) == (a.has(place) and b.has(place)) }

  merge(:intersection, a, b)
}

// Merges by halves, so that a long list doesn't copy the growing result once for each item.
pub fn union_of(selections: [Selection]) -> Selection {
  claim every place: [Slot] {
    result.has(place) == any each in selections { each.has(place) }
  }

  claim every place: [Slot] {
    result.has_whole(place) == any each in selections { each.has_whole(place) }
  }

  match selections {
    [] => :nothing
    [only] => only
    else => {
      half = selections.size / 2
      union(union_of(selections[..half]), union_of(selections[half..]))
    }
  }
}

// Every place apart from the subtrees that `removed` holds whole.
pub fn all_except(removed: Selection) -> Selection {
  claim is_all_except(result, removed)

  match removed {
    :nothing => :everything
    :everything => :nothing
    :part(named, others) => {
      var remaining = Map<Slot, Selection>()
      for slot, inner in named {
        invariant every key: Slot {
          remaining.has(key) == (named.has(key) and not _rest.has(key))
        }

        invariant every key, rest in remaining { is_all_except(rest, removed.inside(key)) }

        remaining[slot] = all_except(inner)
      }

      :part(remaining, all_except(others))
    }
  }
}

pub spec fn is_all_except(rest: Selection, removed: Selection) -> Bool {
  every place: [Slot] { rest.has(place) == not removed.has_whole(place) }
}

type Operation = union | intersection

spec fn Operation.apply(self, a: Bool, b: Bool) -> Bool {
  if self is :union { a or b } else { a and b }
}

spec fn is_merged(merged: Selection, operation: Operation, a: Selection, b: Selection) -> Bool {
  every place: [Slot] {
    merged.has(place) == operation.apply(a.has(place), b.has(place))
      and merged.has_whole(place) == operation.apply(a.has_whole(place), b.has_whole(place))
  }
}

fn merge(operation: Operation, a: Selection, b: Selection) -> Selection {
  claim is_merged(result, operation, a, b)

  is_union = operation is :union
  match a {
    :nothing => if is_union { b } else { a }
    :everything => if is_union { a } else { b }
    :part(a_named, a_others) => match b {
      :nothing => if is_union { a } else { b }
      :everything => if is_union { b } else { a }
      :part(b_named, b_others) => {
        var named = Map<Slot, Selection>()
        for slot in a_named.keys() + b_named.keys() {
          invariant every key, inner in named {
            is_merged(inner, operation, a.inside(key), b.inside(key))
          }

          if not named.has(slot) {
            named[slot] = merge(operation, a.inside(slot), b.inside(slot))
          }
        }

        :part(named, merge(operation, a_others, b_others))
      }
    }
  }
}
