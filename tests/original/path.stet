// Parses paths such as `rooms.*.rates.0.price`, and finds what they match in a schema.

import ../../src/format { Slot }
import ../../src/path { BadPath }
import ./selection { Selection }
import ../../src/shape { Shape, is_name }

type Step = name(Str) | position(Slot) | any_one | any_depth

fn parse_step(word: Str) -> Step? {
  if word == "*" { return :any_one }
  if word == "**" { return :any_depth }
  if is_name(word) { return :name(word) }
  :position(try Slot.of(try word.parse_digits(10)))
}

// What a path matches, and whether it begins with the minus sign of an exclusion.
pub data Match { selection: Selection, is_exclusion: Bool }

pub fn resolve(shape: Shape, path: Str) -> Match fails BadPath {
  var steps = List<Step>()
  for word in path.trim_prefix("-").split('.') {
    step = parse_step(word) else fail :malformed(path)

    // `**.**` means the same as `**`.
    if not (step is :any_depth and steps.last() is some(:any_depth)) { steps.push(step) }
  }

  var start = Set<Size>()
  add_state(edit start, steps, 0)
  selection = select(shape, steps, start)

  // If this were allowed, a misspelled exclusion would quietly leave its field in the result.
  if selection is :nothing { fail :matches_nothing(path) }
  Match { selection, is_exclusion: path.starts_with("-") }
}

// A path runs as a nondeterministic automaton, so that `**` needs no backtracking. Each state is a
// number of steps that may have been matched on the way to `shape`.
fn select(shape: Shape, steps: [Step], states: Set<Size>) -> Selection {
  if states.is_empty() { return :nothing }
  if states.has(steps.size) { return :everything }

  var named = Map<Slot, Selection>(), others = Selection.nothing
  match shape {
    :record(fields) => {
      for slot, (name, field_shape) in fields {
        next = advance(steps, states, :name(name))
        named[slot] = select(field_shape, steps, next)
      }

      // A field from a later version of the schema has no known name or contents. Only a wildcard
      // at the end of the path can match it.
      if advance(steps, states, :any_one).has(steps.size) { others = :everything }
    }
    :list(item_shape) => {
      for state in states {
        :position(slot) = steps[state] else continue
        named[slot] = select(item_shape, steps, advance(steps, states, :position(slot)))
      }

      others = select(item_shape, steps, advance(steps, states, :any_one))
    }
    :bool | :int | :float | :text | :bytes => {}
  }

  // A named slot matches whatever a wildcard does, so if it has nothing then `others` doesn't
  // either.
  named.retain((_, inner) => inner is not :nothing)
  if named.is_empty() and others is :nothing { :nothing } else { :part(named, others) }
}

// The states after going into a slot. `:any_one` stands for a slot that the path doesn't name.
fn advance(steps: [Step], states: Set<Size>, slot: Step) -> Set<Size> {
  var next = Set<Size>()
  for state in states {
    step = steps[state]
    if step is :any_depth {
      add_state(edit next, steps, state)
    } else if step is :any_one or step == slot {
      add_state(edit next, steps, state + 1)
    }
  }

  next
}

fn add_state(edit states: Set<Size>, steps: [Step], state: Size) {
  states.add(state)

  // `**` may match no levels at all.
  if steps.get(state) is some(:any_depth) { states.add(state + 1) }
}
