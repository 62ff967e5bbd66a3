// The package's masks as they were before it was tuned. They're slower and plainer, and the tests
// compare the two on every result and every failure. A schema is just its shape here.

import ../../src/format { Damaged, Encoded, NoRoom }
import ../../src/path { BadPath }
import ../../src/shape { Shape }
import ./path as matching { Match, resolve }
import ./plan { Plan }
import ./selection { Selection, all_except, intersection, union, union_of }
import ./trim as trimming

pub type Mask { included: Selection, allowed: Selection, plan: Plan }

fn Mask.new(take included: Selection, take allowed: Selection) -> Mask {
  plan = Plan.new(intersection(included, allowed))
  Mask { included, allowed, plan }
}

pub fn Mask.of_paths(root: Shape, paths: [Str]) -> Mask fails BadPath {
  Mask.of_matches(paths.map(path => resolve(root, path)))
}

fn Mask.of_matches(matches: [Match]) -> Mask {
  inclusions = matches.filter(found => not found.is_exclusion).map(found => found.selection)
  exclusions = matches.filter(found => found.is_exclusion).map(found => found.selection)
  Mask.new(union_of(inclusions), all_except(union_of(exclusions)))
}

pub fn Mask.combine(self, other: Mask) -> Mask {
  Mask.new(union(@included, other.included), intersection(@allowed, other.allowed))
}

pub fn Mask.intersect(self, other: Mask) -> Mask {
  Mask.new(intersection(@included, other.included), intersection(@allowed, other.allowed))
}

pub fn Mask.trimmed_size(self, listing: [u8]) -> Size fails Damaged {
  trimming.measure(@plan, Encoded { bytes: listing })
}

pub fn Mask.trim_into(self, listing: [u8], edit output: [u8]) -> Size fails Damaged | NoRoom {
  trimming.write(@plan, Encoded { bytes: listing }, edit output)
}
