// Trims nested binary listings down to the fields that a caller asks for, and puts fields back.

pub module

// Listings and paths come from outside, so every index and sum in the package has to be proved
// safe.
must only panic explicitly

part src/promises

import ./src/budget as limits { Budget, TryCost, max_path_size, max_runs, try_cost_in }
import ./src/check { check_listing, is_valid }
import ./src/format { Encoded, Place, Slot, max_size, place_of, value_at }
import ./src/hotel
import ./src/path as path_syntax {
  covers, excludes, is_well_formed, leads_to, locate, parse, reaches,
}
import ./src/reader
import ./src/selection {
  Selection, complement, copy_of, count_runs, intersection, merge_all, select, union,
}
import ./src/shape
import ./src/trim as trimming
import ./src/trim_laws
import ./src/trim_model { can_trim, trimmed }
import ./src/update as updating
import ./src/update_laws
import ./src/update_model { Removal, are_sound, is_in_missing_item, updated }
import ./src/value
import ./src/writer

pub type Shape = shape.Shape
pub type Fields = shape.Fields
pub type Value = value.Value

pub type BadSchema = shape.BadSchema
pub type BadPath = path_syntax.BadPath
pub type BadValue = writer.BadValue
pub type Damaged = format.Damaged
pub type Damage = format.Damage
pub type NoRoom = format.NoRoom
pub type TooLarge = limits.TooLarge
pub type DamagedInput = updating.DamagedInput
pub type CannotRemoveItem = updating.CannotRemoveItem
pub type ResultTooLarge = updating.ResultTooLarge

// The names and types of a listing's fields. Copies share their memory.
pub type Schema { root: Frozen<Shape>, try_cost: TryCost }
  claim @root.value is :record(_) and @root.value.is_well_named()

// Fields are stored by position, so add new ones only at the end of their record, and never remove
// one, move it or change its type. Otherwise an old listing's excluded field may be read as a kept
// one, and `check` can't tell.
pub fn Schema.new(take fields: Fields) -> Schema fails BadSchema {
  claim never panics except ["deep recursion"]
  claim terminates
  claim succeeds == Shape.record(fields).is_well_named()
  claim if succeeds { result.root.value == :record(fields) }

  root = Shape.record(fields)
  root.check_names()
  Schema { try_cost: try_cost_in(root), root: Frozen.of(root) }
}

const hotel_try_cost = try_cost_in(:record(hotel.fields))

// The schema of a hotel listing, whose fields are in src/hotel.stet.
pub fn Schema.hotel() -> Schema {
  claim never panics
  claim terminates

  Schema { root: Frozen.of(Shape.record(hotel.fields)), try_cost: hotel_try_cost }
}

// Encodes a `:record`, whose fields may come in any order.
pub fn Schema.encode(self, listing: Value) -> List<u8> fails BadValue {
  claim never panics except ["deep recursion"]
  claim terminates

  var output = List<u8>()
  writer.write(@root.value, listing, edit output)

  // Listings are kept for a long time, and growing can leave nearly as much room again. A huge
  // one is left alone, since shrinking may copy it, and its unused pages take no memory.
  if output.size < 1 << 20 { output.shrink_to_fit() }
  output
}

// Checks all of a listing. Call it once, where listings come in from outside.
pub fn Schema.check(self, listing: [u8]) fails Damaged {
  claim never panics except ["deep recursion"]
  claim terminates
  claim succeeds == is_valid(@root.value, listing)

  check_listing(@root.value, listing)
}

// Returns a `:record` of the fields that are present, in the schema's order.
pub fn Schema.decode(self, listing: [u8]) -> Value fails Damaged {
  claim never panics except ["deep recursion"]
  claim terminates
  claim succeeds == is_valid(@root.value, listing)
  claim if succeeds { reader.reads_as(@root.value, listing, result) }

  reader.decode(@root.value, Encoded { bytes: listing })
}

// Decodes one field, such as "rooms.0.name", or returns none if it's absent. It reads only the
// field and the tables that lead to it.
pub fn Schema.get(self, listing: [u8], path: Str) -> Value? fails BadPath | Damaged {
  claim never panics except ["deep recursion"]
  claim terminates
  claim (fails BadPath(_)) == not any place: Place { leads_to(path, @root.value, place) }
  claim if fails Damaged(_) { not is_valid(@root.value, listing) }
  claim if succeeds and locate(@root.value, path) returns found {
    bytes = value_at(listing, place_of(found.0))
    if result is some(got) { reader.reads_as(found.1, bytes, got) } else { bytes.size == 0 }
  }

  (slots, field_shape) = locate(@root.value, path)
  proof path_syntax.leads_to_valid(path, @root.value, listing, place_of(slots))
  reader.decode(field_shape, try format.find(listing, slots))
}

// Which fields to keep. Compile one once, and use it for any number of listings.
pub type Mask {
  schema: Schema,
  included: Selection,
  // What no exclusion removes. It's kept apart so that `combine` can't undo one.
  allowed: Selection,
  plan: Selection,
}
  // The moves that trim a listing keep just what's included and not excluded.
  claim every place: Place {
    @plan.has(place) == (@included.has(place) and @allowed.has(place))
  }
  claim @included.fits(@schema.root.value)
    and @allowed.fits(@schema.root.value)
    and @plan.fits(@schema.root.value)

  // No mask can fill a program's memory, however it was made.
  claim @included.runs.size + @allowed.runs.size + @plan.runs.size <= max_runs

// A place is the slots that lead to a field.
spec fn Mask.keeps(self, place: Place) -> Bool { place is not :here and @plan.has(place) }

spec fn Mask.excludes(self, place: Place) -> Bool { not @allowed.has(place) }

// Whether the tables that the mask goes into are undamaged.
spec fn Mask.accepts(self, listing: [u8]) -> Bool { can_trim(@plan.runs, listing) }

spec fn Mask.trimmed(self, listing: [u8]) -> [u8] { trimmed(@plan.kept(), listing) }

spec fn Mask.updated(self, stored: [u8], changes: [u8]) -> [u8] {
  updated(@plan.kept(), stored, changes)
}

spec fn Mask.accepts_both(self, stored: [u8], changes: [u8]) -> Bool {
  are_sound(@plan.runs, @schema.root.value, stored, changes)
}

spec fn Mask.removal(self, stored: [u8], changes: [u8]) -> Removal {
  Removal.of(@plan.kept(), @allowed.kept(), @schema.root.value, stored, changes)
}

// Whether the inputs are sound, but an item that the changes lack would leave an excluded field.
spec fn Mask.cannot_remove(self, stored: [u8], changes: [u8]) -> Bool {
  @accepts_both(stored, changes) and @removal(stored, changes).strands_field()
}

spec fn Mask.can_update(self, stored: [u8], changes: [u8]) -> Bool {
  @accepts_both(stored, changes)
    and not @cannot_remove(stored, changes)
    and @updated(stored, changes).size <= max_size
}

pub data DifferentSchemas {}

DifferentSchemas is Shown {
  fn text(self) -> Text { "the masks were compiled for different schemas" }
}

fn Mask.new(
  take schema: Schema,
  take included: Selection,
  take allowed: Selection,
  edit budget: Budget,
) -> Mask fails TooLarge {
  proved require included.fits(schema.root.value) and allowed.fits(schema.root.value)
  proved require included.runs.size + allowed.runs.size + budget.room <= max_runs

  plan = intersection(included, allowed, edit budget)
  Mask { schema, included, allowed, plan }
}

// Compiles paths such as "price", "rooms.*.name", "photos.0" and "-**.email". A field is kept if
// some path includes it and none excludes it, so their order doesn't matter. Like `combine`,
// `intersect` and `rest`, it fails with TooLarge before it would use 100 MB.
pub fn Schema.mask(self, paths: [Str]) -> Mask fails BadPath | TooLarge {
  claim never panics except ["deep recursion"]
  claim terminates
  spec root = @root.value

  // A path that's misspelled is never ignored, and no other is called bad.
  spec are_good = every path in paths { is_well_formed(path) and reaches(path, root, :here) }
  claim if succeeds { are_good }
  claim if fails BadPath(_) { not are_good }

  // An exclusion beats an inclusion, wherever they come in the list.
  claim if succeeds {
    result.schema == self and every place: Place {
      place is :here
        or (result.excludes(place) == is_excluded(paths, root, place)
          and result.keeps(place)
            == (is_included(paths, root, place) and not is_excluded(paths, root, place)))
    }
  }

  var inclusions = List<Selection>(), exclusions = List<Selection>()
  var budget = Budget { try_cost: @try_cost }
  inclusions.reserve(min(paths.size, 64))  // More than that waits until it has been paid for.
  for index, path in paths {
    invariant every done in paths[..index] { is_well_formed(done) and reaches(done, root, :here) }
    invariant every each in inclusions { each.fits(root) }
    invariant every each in exclusions { each.fits(root) }
    invariant count_runs(inclusions) + count_runs(exclusions) + budget.room <= max_runs
    invariant every place: Place {
      place is :here
        or is_included(paths[..index], root, place) == any each in inclusions { each.has(place) }
    }

    invariant every place: Place {
      place is :here
        or is_excluded(paths[..index], root, place)
          == any each in exclusions { not each.has(place) }
    }

    // This pays for the path's place in these lists, even if it has no runs.
    budget.hold(4)
    selected = select_path(@root.value, path, edit budget)
    if path.starts_with("-") { exclusions.push(selected) } else { inclusions.push(selected) }
  }

  // What the merges cost depends on their order, and the outcome mustn't depend on the caller's.
  inclusions.sort_with((a, b) => a.runs < b.runs)
  exclusions.sort_with((a, b) => a.runs < b.runs)
  included = merge_all(:union, edit inclusions, edit budget)
  allowed = merge_all(:intersection, edit exclusions, edit budget)
  Mask.new(self, included, allowed, edit budget)
}

spec fn is_included(paths: [Str], root: Shape, place: Place) -> Bool {
  any path in paths { not excludes(path) and reaches(path, root, place) }
}

spec fn is_excluded(paths: [Str], root: Shape, place: Place) -> Bool {
  any path in paths { excludes(path) and covers(path, root, place) }
}

inline fn select_path(root: Shape, path: Str, edit budget: Budget) -> Selection
    fails BadPath | TooLarge {
  proved require root.is_table() and root.is_well_named()
  spec is_good = is_well_formed(path) and reaches(path, root, :here)
  claim if succeeds { is_good and result.is_paid_for(old budget, budget) }
  claim if fails BadPath(_) { not is_good }
  claim if succeeds {
    result.fits(root) and every place: Place {
      place is :here
        or result.has(place)
          == if excludes(path) { not covers(path, root, place) } else { reaches(path, root, place) }
    }
  }

  if path.size > max_path_size { fail TooLarge {} }
  budget.work(path.size)
  pattern = parse(path)
  proof path_syntax.parsing_keeps_meaning(path, pattern.links, root)

  // If this were allowed, a misspelled exclusion would quietly leave its field in the result.
  select(root, pattern, edit budget) else fail BadPath.matches_nothing(path)
}

// Keeps what either mask includes, unless either excludes it. It's the mask that both lists of
// paths would make together.
pub fn Mask.combine(self, other: Mask) -> Mask fails DifferentSchemas | TooLarge {
  claim never panics except ["deep recursion", "deep values"]
  claim terminates
  claim (fails DifferentSchemas(_)) == (@schema.root != other.schema.root)
  claim if succeeds { result.schema == @schema }
  claim if succeeds {
    every place: Place {
      result.excludes(place) == (@excludes(place) or other.excludes(place))
        and result.keeps(place)
          == ((@keeps(place) or other.keeps(place)) and not result.excludes(place))
    }
  }

  if @schema.root != other.schema.root { fail DifferentSchemas {} }
  var budget = Budget {}
  included = union(@included, other.included, edit budget)
  allowed = intersection(@allowed, other.allowed, edit budget)
  Mask.new(@schema, included, allowed, edit budget)
}

// Keeps what both masks keep. Trimming by it gives the same bytes as trimming by each in turn.
pub fn Mask.intersect(self, other: Mask) -> Mask fails DifferentSchemas | TooLarge {
  claim never panics except ["deep recursion", "deep values"]
  claim terminates
  claim (fails DifferentSchemas(_)) == (@schema.root != other.schema.root)
  claim if succeeds { result.schema == @schema }
  claim if succeeds {
    every place: Place {
      result.excludes(place) == (@excludes(place) or other.excludes(place))
        and result.keeps(place) == (@keeps(place) and other.keeps(place))
    }
  }

  if @schema.root != other.schema.root { fail DifferentSchemas {} }
  var budget = Budget {}
  included = intersection(@included, other.included, edit budget)
  allowed = intersection(@allowed, other.allowed, edit budget)
  Mask.new(@schema, included, allowed, edit budget)
}

// Keeps what this mask leaves out, apart from what it excludes. The exclusions carry over, or the
// rest of a mask that hides a field would give that field away.
pub fn Mask.rest(self) -> Mask fails TooLarge {
  claim never panics except ["deep recursion"]
  claim terminates
  claim if succeeds { result.schema == @schema }
  claim if succeeds {
    every place: Place {
      result.excludes(place) == @excludes(place)
        and (place is :here
          or result.keeps(place) == (not @keeps_all_of(place) and not @excludes(place)))
    }
  }

  proof selection.has_all_inside(@plan.kept())
  var budget = Budget {}
  included = complement(@plan, edit budget)
  allowed = copy_of(@allowed, edit budget)
  Mask.new(@schema, included, allowed, edit budget)
}

// Returns a listing that has only the mask's fields. It checks the tables that it rebuilds, but not
// the subtrees that it moves whole, so damage inside one of those is copied.
pub fn Mask.trim(self, listing: [u8]) -> List<u8> fails Damaged {
  claim never panics except ["deep recursion"]
  claim terminates
  claim succeeds == @accepts(listing)
  claim if succeeds { result == @trimmed(listing) and result.size <= listing.size }

  proof trim_model.never_grows(@plan.kept(), listing)
  trimming.to_list(@plan, listing)
}

// The exact size of what `trim` returns. It's never more than the listing's own.
pub fn Mask.trimmed_size(self, listing: [u8]) -> Size fails Damaged {
  claim never panics except ["deep recursion"]
  claim terminates
  claim succeeds == @accepts(listing)
  claim if succeeds { result == @trimmed(listing).size and result <= listing.size }
  claim never allocates

  proof trim_model.never_grows(@plan.kept(), listing)
  trimming.measure(@plan, listing)
}

// Writes what `trim` returns at the start of `output`, and returns its size. It takes one pass, so
// if it fails, `output` may hold some of the kept fields.
pub fn Mask.trim_into(self, listing: [u8], edit output: [u8]) -> Size fails Damaged | NoRoom {
  claim never panics except ["deep recursion"]
  claim terminates
  claim succeeds == (@accepts(listing) and @trimmed(listing).size <= output.size)
  claim if succeeds { result <= output.size and result <= listing.size }
  claim if succeeds {
    output[..result] == @trimmed(listing) and output[result..] == (old output)[result..]
  }

  claim if fails Damaged(_) { not @accepts(listing) }
  claim if output.size >= listing.size { never fails NoRoom }
  claim never allocates

  proof trim_model.never_grows(@plan.kept(), listing)
  trimming.write(@plan, listing, edit output)
}

// Returns the stored listing with the mask's fields taken from the changes, or removed if they're
// absent there. The changes are checked in full, and so is what the mask keeps of the stored
// listing. It won't remove a list item from under an excluded field.
pub fn Mask.update(self, stored: [u8], changes: [u8]) -> List<u8>
    fails DamagedInput | CannotRemoveItem | ResultTooLarge {
  claim never panics except ["deep recursion"]
  claim terminates
  claim succeeds == @can_update(stored, changes)
  claim if succeeds { result == @updated(stored, changes) }
  claim (fails DamagedInput(_)) == not @accepts_both(stored, changes)
  claim (fails DamagedInput.changes(_)) == not is_valid(@schema.root.value, changes)
  claim (fails CannotRemoveItem(_)) == @cannot_remove(stored, changes)

  var output = List.filled(@updated_size(stored, changes), u8(0))
  updating.write(@plan, stored, changes, edit output)
  output
}

// The exact size of what `update` returns. It's never more than both inputs together.
pub fn Mask.updated_size(self, stored: [u8], changes: [u8]) -> Size
    fails DamagedInput | CannotRemoveItem | ResultTooLarge {
  claim never panics except ["deep recursion"]
  claim terminates
  claim succeeds == @can_update(stored, changes)
  claim if succeeds {
    result == @updated(stored, changes).size and result <= stored.size + changes.size
  }

  claim (fails DamagedInput(_)) == not @accepts_both(stored, changes)
  claim (fails DamagedInput.changes(_)) == not is_valid(@schema.root.value, changes)
  claim (fails CannotRemoveItem(_)) == @cannot_remove(stored, changes)
  claim never allocates

  updating.measure(@plan, @allowed, @schema.root.value, stored, changes)
}

// Writes what `update` returns at the start of `output`, and returns its size. It measures first,
// so if it fails, it has written nothing.
pub fn Mask.update_into(self, stored: [u8], changes: [u8], edit output: [u8]) -> Size
    fails DamagedInput | CannotRemoveItem | ResultTooLarge | NoRoom {
  claim never panics except ["deep recursion"]
  claim terminates
  spec bytes = @updated(stored, changes)
  claim succeeds == (@can_update(stored, changes) and bytes.size <= output.size)
  claim if succeeds {
    result <= output.size
      and output[..result] == bytes
      and output[result..] == (old output)[result..]
  }

  claim if fails { output == old output }
  claim (fails DamagedInput(_)) == not @accepts_both(stored, changes)
  claim (fails DamagedInput.changes(_)) == not is_valid(@schema.root.value, changes)
  claim (fails CannotRemoveItem(_)) == @cannot_remove(stored, changes)
  claim (fails NoRoom(_)) == (@can_update(stored, changes) and bytes.size > output.size)
  claim if output.size >= stored.size + changes.size { never fails NoRoom }
  claim never allocates

  size = @updated_size(stored, changes)
  if size > output.size { fail NoRoom {} }
  updating.write(@plan, stored, changes, edit output[..size])
  size
}
