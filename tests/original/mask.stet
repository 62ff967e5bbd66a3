// The package's masks as they were before it was tuned. They're slower and plainer, and the tests
// compare the two on every result and every failure. A schema is just its shape here.

import ../../src/format { Damaged, Encoded, Slot }
import ../../src/path { BadPath }
import ../../src/shape { Shape }
import ../../src/trim { NoRoom }
import ./path as matching { Match, resolve }
import ./plan { Plan }
import ./selection { Selection, all_except, intersection, union, union_of }
import ./trim as trimming

pub type Mask { included: Selection, allowed: Selection, plan: Plan }
  claim every place: [Slot] {
    place.size == 0 or @plan.keeps(place) == (@included.has(place) and @allowed.has(place))
  }

// A place is the slots that lead to a field.
spec fn Mask.keeps(self, place: [Slot]) -> Bool { place.size > 0 and @plan.keeps(place) }

spec fn Mask.excludes(self, place: [Slot]) -> Bool { not @allowed.has(place) }

fn Mask.new(take included: Selection, take allowed: Selection) -> Mask {
  plan = Plan.new(intersection(included, allowed))
  Mask { included, allowed, plan }
}

pub fn Mask.of_paths(root: Shape, paths: [Str]) -> Mask fails BadPath {
  Mask.of_matches(paths.map(path => resolve(root, path)))
}

fn Mask.of_matches(matches: [Match]) -> Mask {
  claim every place: [Slot] {
    result.excludes(place)
      == any found in matches { found.is_exclusion and found.selection.has_whole(place) }
  }

  claim every place: [Slot] {
    result.keeps(place)
      == (place.size > 0
        and not result.excludes(place)
        and any found in matches { not found.is_exclusion and found.selection.has(place) })
  }

  inclusions = matches.filter(found => not found.is_exclusion).map(found => found.selection)
  exclusions = matches.filter(found => found.is_exclusion).map(found => found.selection)
  Mask.new(union_of(inclusions), all_except(union_of(exclusions)))
}

pub fn Mask.combine(self, other: Mask) -> Mask {
  claim every place: [Slot] {
    result.excludes(place) == (@excludes(place) or other.excludes(place))
      and result.keeps(place)
        == ((@keeps(place) or other.keeps(place)) and not result.excludes(place))
  }

  Mask.new(union(@included, other.included), intersection(@allowed, other.allowed))
}

pub fn Mask.intersect(self, other: Mask) -> Mask {
  claim every place: [Slot] {
    result.excludes(place) == (@excludes(place) or other.excludes(place))
      and result.keeps(place) == (@keeps(place) and other.keeps(place))
  }

  Mask.new(intersection(@included, other.included), intersection(@allowed, other.allowed))
}

pub fn Mask.trimmed_size(self, listing: [u8]) -> Size fails Damaged {
  trimming.measure(@plan, Encoded { bytes: listing })
}

pub fn Mask.trim_into(self, listing: [u8], edit output: [u8]) -> Size fails Damaged | NoRoom {
  trimming.write(@plan, Encoded { bytes: listing }, edit output)
}
