// Sets of places in a listing. A place is named by the slots that lead to it from the top.

import ../../src/format { Slot }

// `part` holds a table itself, and gives a selection for each slot in its map and then one for all
// the other slots. It's not the same as `nothing` even if every slot is, since the empty table
// stays. Applying two masks in turn leaves such tables, so their intersection has to as well.
pub type Selection = nothing | everything | part(Map<Slot, Selection>, Selection)

pub fn Selection.inside(self, slot: Slot) -> read Selection {
  :part(named, others) = self else return self
  named.get(slot) else others
}

pub fn union(a: Selection, b: Selection) -> Selection { merge(:union, a, b) }

pub fn intersection(a: Selection, b: Selection) -> Selection { merge(:intersection, a, b) }

// Merges by halves, so that a long list doesn't copy the growing result once for each item.
pub fn union_of(selections: [Selection]) -> Selection {
  match selections {
    [] => :nothing
    [only] => only
    else => {
      half = selections.size / 2
      union(union_of(selections[..half]), union_of(selections[half..]))
    }
  }
}

// Every place apart from the subtrees that `removed` holds whole.
pub fn all_except(removed: Selection) -> Selection {
  match removed {
    :nothing => :everything
    :everything => :nothing
    :part(named, others) => {
      var remaining = Map<Slot, Selection>()
      for slot, inner in named { remaining[slot] = all_except(inner) }

      :part(remaining, all_except(others))
    }
  }
}

type Operation = union | intersection

fn merge(operation: Operation, a: Selection, b: Selection) -> Selection {
  is_union = operation is :union
  match a {
    :nothing => if is_union { b } else { a }
    :everything => if is_union { a } else { b }
    :part(a_named, a_others) => match b {
      :nothing => if is_union { a } else { b }
      :everything => if is_union { b } else { a }
      :part(b_named, b_others) => {
        var named = Map<Slot, Selection>()
        for slot in a_named.keys() + b_named.keys() {
          if not named.has(slot) {
            named[slot] = merge(operation, a.inside(slot), b.inside(slot))
          }
        }

        :part(named, merge(operation, a_others, b_others))
      }
    }
  }
}
