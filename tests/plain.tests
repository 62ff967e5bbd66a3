// Slow and obvious versions of trimming and updating, written from the spec. They work on decoded
// values and the words of paths, and share no code with the package.

import fieldmask { Shape, Value }

// Decides whether the field at a path stays.
pub type Rule = paths(List<Text>) | combined(Rule, Rule) | intersected(Rule, Rule) | rest(Rule)

pub fn trim(rule: Rule, shape: Shape, value: Value, place: List<Text> = []) -> Value {
  match value {
    :record(fields) => :record(fields.filter_map(((name, field)) => {
      kept = try trim_field(rule, field_shape(shape, name), field, place + [name])
      (name, kept)
    }))
    :list(items) => {
      var kept = List<Value?>()
      for position, item in items {
        kept.push(
          if item is some(present) {
            trim_field(rule, field_shape(shape, "0"), present, place + ["{position}"])
          } else {
            none
          }
        )
      }

      while kept.size > 0 and kept[kept.size - 1] is none { kept.pop() }
      :list(kept)
    }
    else => value
  }
}

fn trim_field(rule: Rule, shape: Shape, value: Value, place: List<Text>) -> Value? {
  if is_excluded(rule, place) or not is_included(rule, shape, place) { return none }
  trim(rule, shape, value, place)
}

// The value at a place after an update. Any of the three may be absent.
pub fn update(
  rule: Rule,
  shape: Shape,
  stored: Value?,
  changes: Value?,
  place: List<Text> = [],
) -> Value? {
  if not place.is_empty() and not is_kept(rule, shape, place) { return stored }
  if shape is not (:record(_) | :list(_)) { return changes }
  if changes is none and not holds_other_field(rule, shape, stored, place) { return none }

  if shape is :record(fields) {
    return :record(fields.filter_map(((name, inner)) => {
      (name, try update(rule, inner, child(stored, name), child(changes, name), place + [name]))
    }))
  }

  var items = List.filled_by(max(count_items(stored), count_items(changes)), position => {
    word = "{position}"
    update(
      rule,
      field_shape(shape, word),
      child(stored, word),
      child(changes, word),
      place + [word],
    )
  })

  while items.size > 0 and items[items.size - 1] is none { items.pop() }
  :list(items)
}

// Whether a value holds a field that the rule doesn't keep, at any depth.
fn holds_other_field(rule: Rule, shape: Shape, value: Value?, place: List<Text>) -> Bool {
  words_in(shape, value).any(name => {
    (inner, found) = (field_shape(shape, name), child(value, name))
    found is not none
      and (not is_kept(rule, inner, place + [name])
        or holds_other_field(rule, inner, found, place + [name]))
  })
}

// Whether the changes lack a list item that the rule keeps, and whose stored value holds an
// excluded field.
pub fn cannot_remove(
  rule: Rule,
  shape: Shape,
  stored: Value?,
  changes: Value?,
  place: List<Text> = [],
) -> Bool {
  words_in(shape, stored).any(word => {
    (inner, found, below) = (field_shape(shape, word), child(stored, word), place + [word])
    if found is none or not is_kept(rule, inner, below) { return false }
    if shape is :list(_) and child(changes, word) is none {
      holds_excluded_field(rule, inner, found, below)
    } else {
      cannot_remove(rule, inner, found, child(changes, word), below)
    }
  })
}

// This looks at any depth, but not inside what the rule doesn't keep at all.
fn holds_excluded_field(rule: Rule, shape: Shape, value: Value?, place: List<Text>) -> Bool {
  words_in(shape, value).any(word => {
    (inner, found, below) = (field_shape(shape, word), child(value, word), place + [word])
    found is not none
      and (is_excluded(rule, below)
        or (is_kept(rule, inner, below) and holds_excluded_field(rule, inner, found, below)))
  })
}

// The names of a record's fields, or the positions in a list.
fn words_in(shape: Shape, value: Value?) -> List<Text> {
  if shape is :record(fields) { return fields.map(field => field.0) }
  List.filled_by(count_items(value), position => "{position}")
}

fn child(table: Value?, word: Str) -> Value? {
  match try table {
    :record(fields) => (try fields.first_where(field => field.0 == word)).1
    :list(items) => try items.get(try word.to_int())
    else => none
  }
}

fn count_items(value: Value?) -> Size {
  if value is some(:list(items)) { items.size } else { 0 }
}

pub fn is_kept(rule: Rule, shape: Shape, place: List<Text>) -> Bool {
  is_included(rule, shape, place) and not is_excluded(rule, place)
}

pub fn is_excluded(rule: Rule, place: [Text]) -> Bool {
  match rule {
    :paths(paths) => paths.any(path => path.starts_with("-") and covers(words(path[1..]), place))
    :combined(a, b) | :intersected(a, b) => is_excluded(a, place) or is_excluded(b, place)
    :rest(first) => is_excluded(first, place)
  }
}

// Whether an inclusion names the place, something around it or something that could be in it.
pub fn is_included(rule: Rule, shape: Shape, place: List<Text>) -> Bool {
  match rule {
    :paths(paths) =>
      paths.any(path => not path.starts_with("-") and reaches(words(path), shape, place))
    :combined(a, b) => is_included(a, shape, place) or is_included(b, shape, place)
    :intersected(a, b) => is_included(a, shape, place) and is_included(b, shape, place)
    :rest(first) => not is_kept_whole(first, shape, place)
  }
}

// Whether the place is kept, with all that could be in it. Only a wildcard matches "?", so it
// stands for a later schema's fields, and for the positions that no path names.
fn is_kept_whole(rule: Rule, shape: Shape, place: List<Text>) -> Bool {
  is_kept(rule, shape, place) and match shape {
    :record(fields) => is_kept(rule, :bytes, place + ["?"])
      and fields.all(((name, inner)) => is_kept_whole(rule, inner, place + [name]))
    :list(item) => is_kept_whole(rule, item, place + ["?"])
      and named_positions(rule).all(position => is_kept_whole(rule, item, place + [position]))
    else => true
  }
}

fn named_positions(rule: Rule) -> List<Text> {
  match rule {
    :paths(paths) => paths.flat_map(path => {
      words(path.trim_prefix("-")).filter_map(word => "{try word.to_int()}")
    })
    :combined(a, b) | :intersected(a, b) => named_positions(a) + named_positions(b)
    :rest(first) => named_positions(first)
  }
}

// Whether one inclusion takes all that's in the table at a place, and no exclusion can touch it.
pub fn is_wholly_selected(rule: Rule, shape: Shape, place: List<Text>) -> Bool {
  includes_all(rule, shape, place) and not excludes_any(rule, shape, place)
}

fn includes_all(rule: Rule, shape: Shape, place: List<Text>) -> Bool {
  match rule {
    :paths(paths) =>
      paths.any(path => not path.starts_with("-") and covers(words(path), place + ["?"]))
    :combined(a, b) => includes_all(a, shape, place) or includes_all(b, shape, place)
    :intersected(a, b) => includes_all(a, shape, place) and includes_all(b, shape, place)
    :rest(first) => not is_kept(first, shape, place)
  }
}

fn excludes_any(rule: Rule, shape: Shape, place: List<Text>) -> Bool {
  match rule {
    :paths(paths) =>
      paths.any(path => path.starts_with("-") and reaches(words(path[1..]), shape, place))
    :combined(a, b) | :intersected(a, b) =>
      excludes_any(a, shape, place) or excludes_any(b, shape, place)
    :rest(first) => excludes_any(first, shape, place)
  }
}

pub fn words(path: Str) -> List<Str> { path.split('.').list() }

pub fn reaches(pattern: [Str], shape: Shape, place: List<Text>) -> Bool {
  if covers(pattern, place) { return true }
  match shape {
    :record(fields) => fields.any(((name, inner)) => reaches(pattern, inner, place + [name]))
    :list(item) => {
      positions = pattern.filter(word => word.to_int() is not none) + ["0"]
      positions.any(position => reaches(pattern, item, place + [position]))
    }
    else => false
  }
}

// Whether the pattern matches the place, or a place that holds it.
fn covers(pattern: [Str], place: [Text]) -> Bool {
  [word, ..] = pattern else return true
  if word == "**" {
    return covers(pattern[1..], place) or (place.size > 0 and covers(pattern, place[1..]))
  }

  place.size > 0 and (word == "*" or word == place[0]) and covers(pattern[1..], place[1..])
}

fn field_shape(shape: Shape, word: Str) -> Shape {
  match shape {
    :record(fields) => (fields.first_where(field => field.0 == word) else panic("it was encoded")).1
    :list(item) => item
    else => panic("only a table has fields")
  }
}
