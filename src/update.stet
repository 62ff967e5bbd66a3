// Updates a stored listing from a listing of changes. Only the tables that the selection goes into
// are rebuilt. Everything else is moved in blocks, from the changes if it's selected and from the
// stored listing if it isn't. A Walk's Share says which of those three a slot is.

part update_checks

import ./check { check_listing, check_value, is_valid }
import ./format {
  Damaged, Encoded, Slot, Table, field, header_size, max_size, offset_position, stored_offset,
}
import ./layout { agree_in, agree_outside, same_offsets }
import ./selection { Kept, Run, Selection, are_runs, kept_of }
import ./shape { Shape }
import ./trim_laws { keeps_soundly }
import ./trim_model { can_trim, trimmed }
import ./update_model {
  Removal, Update, adds_block, adds_slot, are_sound, boundary, can_enter, has_size, is_source,
  picks_source, slots_in, stays_within, updated,
}
import ./walk { Walk }

// Says which input of an update has the damage.
pub type DamagedInput = changes(Damaged) | stored(Damaged)

DamagedInput is Shown {
  fn text(self) -> Text {
    match self {
      :changes(damaged) => "the changes are damaged: {damaged}"
      :stored(damaged) => "the stored listing is damaged: {damaged}"
    }
  }
}

// The excluded field would stay in the item's position, and become part of the next item there.
pub data CannotRemoveItem {}

CannotRemoveItem is Shown {
  fn text(self) -> Text { "the changes lack a list item that holds an excluded field" }
}

pub data ResultTooLarge {}

ResultTooLarge is Shown {
  fn text(self) -> Text { "the updated listing would be 4 GiB or more" }
}

// The size of the updated listing. This does all of an update's checking.
pub fn measure(
  plan: Selection,
  allowed: Selection,
  root: Shape,
  stored: [u8],
  changes: [u8],
) -> Size fails DamagedInput | CannotRemoveItem | ResultTooLarge {
  spec removal = Removal.of(plan.kept(), allowed.kept(), root, stored, changes)
  proved require removal.is_of_a_mask()
  spec bytes = updated(plan.kept(), stored, changes)
  spec is_sound = are_sound(plan.runs, root, stored, changes)
  claim (fails DamagedInput.changes(_)) == not is_valid(root, changes)
  claim (fails DamagedInput(_)) == not is_sound
  claim (fails CannotRemoveItem(_)) == (is_sound and removal.strands_field())
  claim succeeds == (is_sound and not removal.strands_field() and bytes.size <= max_size)
  claim if succeeds {
    result == bytes.size and result <= stored.size + changes.size
  }

  claim if succeeds { can_trim(plan.runs, changes) }

  check_listing(root, changes) catch Damaged(damaged) { fail DamagedInput.changes(damaged) }
  proof trim_laws.stays_valid(plan.kept(), root, changes)

  // Further down, a table with no bytes is absent, but a listing has to be there.
  if stored.is_empty() {
    fail DamagedInput.stored(Damaged { at: 0, damage: :wrong_type })
  }

  size = measure_table(plan.runs, Encoded { bytes: stored }, changes) catch Damaged(damaged) {
    fail DamagedInput.stored(damaged)
  }

  // What's kept is about to be replaced, and the changes can't hold what the schema doesn't know.
  check_kept(plan.runs, root, stored, 0, stored.size) catch Damaged(damaged) {
    fail DamagedInput.stored(damaged)
  }

  if strands_field(plan.runs, allowed.runs, root, stored, changes, is_missing: false) {
    fail CannotRemoveItem {}
  }

  if size > max_size { fail ResultTooLarge {} }
  size
}

// The size of a table that's kept in part, which is 0 if the update removes it.
fn measure_table(runs: [Run], stored: Encoded, changes: [u8]) -> Size fails Damaged {
  proved require are_runs(runs) and can_enter(runs, changes)
  decreases runs.size
  spec job = Update { runs, stored: stored.bytes, changes }
  claim succeeds == can_enter(runs, stored.bytes)
  claim if succeeds {
    result == job.bytes().size and result <= stored.bytes.size + changes.size
  }

  if not stored.bytes.is_empty() { _ = Table.open(stored) }

  (in_stored, in_changes) = (Source.of(stored.bytes), Source.of(changes))
  width = max(in_stored.slot_count, in_changes.slot_count)
  var walk = Walk.of(runs), done: Slot = 0, slot_count: Slot = 0, values: Size = 0
  while done < width {
    invariant done <= width and (done == width or walk.is_at(runs, done))
    invariant job.has_measured(done, slot_count, values)
    decreases width - done

    (share, end) = walk.pass_span(done, width)
    if share is :part(inner) {
      for slot in done..end {
        invariant job.has_measured(slot, slot_count, values)

        proof adds_slot(job, slot)
        inside = Encoded { bytes: in_stored.field(slot), at: stored.at + in_stored.offset(slot) }

        // allow(deep-input): runs are no deeper than their schema.
        size = measure_table(inner, inside, in_changes.field(slot))
        values += size
        if size > 0 { slot_count = slot + 1 }
      }
    } else {
      source = if share is :everything { in_changes } else { in_stored }
      proof picks_source(job, share.kept(), done, end)
      proof adds_block(job, source.bytes, done, end)
      values += source.block(done, end).size
      slot_count = source.end_of_present(done, end, proof_only(job)) else slot_count
    }

    done = end
  }

  proof has_size(job)
  if slot_count == 0 and changes.is_empty() { 0 } else { header_size(slot_count) + values }
}

// Writes the updated listing, into exactly the room that `measure` asked for.
pub fn write(plan: Selection, stored: [u8], changes: [u8], edit output: [u8]) {
  spec bytes = updated(plan.kept(), stored, changes)
  proved require can_trim(plan.runs, stored) and can_trim(plan.runs, changes)
  proved require output.size == bytes.size and output.size <= max_size
  claim output == bytes

  _ = write_table(plan.runs, stored, changes, edit output)
}

// Writes a table that's kept in part at the start of `output`, and returns its size.
fn write_table(runs: [Run], stored: [u8], changes: [u8], edit output: [u8]) -> Size {
  spec job = Update { runs, stored, changes }
  proved require job.can_go_ahead() and job.bytes().size <= output.size <= max_size
  decreases runs.size
  claim result <= output.size and output[..result] == job.bytes()
  claim agree_in(old output, output, result, output.size)

  proof has_size(job)
  slot_count = updated_slot_count(runs, stored, changes)
  if slot_count == 0 and changes.is_empty() { return 0 }

  (in_stored, in_changes) = (Source.of(stored), Source.of(changes))
  output[0] = 0
  proof update_model.writes_tag(job, output)
  var walk = Walk.of(runs), done: Slot = 0, size = header_size(slot_count)
  while done < slot_count {
    invariant done <= slot_count and (done == slot_count or walk.is_at(runs, done))
    invariant job.is_under_way(old output, output, done, size)
    decreases slot_count - done

    (share, end) = walk.pass_span(done, slot_count)
    if share is :part(inner) {
      for slot in done..end {
        invariant job.is_under_way(old output, output, slot, size)

        proof adds_slot(job, slot)
        proof stays_within(job, slot + 1)
        spec before = output
        spec start = size
        output.store_le32(offset_position(slot), u32(size))
        spec with_offset = output
        prove stored_offset(output, slot) == size
        prove kept_of(runs, slot) == :part(inner)

        // allow(deep-input): runs are no deeper than their schema.
        size += write_table(
          inner,
          in_stored.field(slot),
          in_changes.field(slot),
          edit output[size..],
        )

        prove agree_outside(with_offset, output, start, size)
          and appears_at(output, job.value(slot), start)
        proof same_offsets(with_offset, output, slot + 1)
        proof update_model.writes_slots(job, before, output, slot, slot + 1, job.value(slot))
      }
    } else {
      source = if share is :everything { in_changes } else { in_stored }
      proof picks_source(job, share.kept(), done, end)
      size = write_block(source, done, end, size, edit output, proof_only(job))
    }

    done = end
  }

  spec before = output
  output.store_le32(offset_position(slot_count), u32(size))
  proof update_model.writes_last_offset(job, before, output, size)
  size
}

// Moves the slots from `first` up to `end` as one block, to `size`. Returns where they end.
inline fn write_block(
  source: Source,
  first: Slot,
  end: Slot,
  size: Size,
  edit output: [u8],
  job: ProofOnly<Update>,
) -> Size {
  proved require job.takes(source.bytes, first, end) and first < end <= job.count()
  proved require job.is_under_way(output, output, first, size)
  claim job.is_under_way(old output, output, end, result) and result >= size

  proof adds_block(job, source.bytes, first, end)
  proof stays_within(job, end)
  from = source.offset(first)
  for slot in first..end {
    invariant agree_outside(old output, output, offset_position(first), offset_position(slot))
    invariant every done in first..slot { stored_offset(output, done) == job.start(done) }

    output.store_le32(offset_position(slot), u32(size + source.offset(slot) - from))
  }

  block = source.block(first, end)
  output[size..size + block.size].copy_from(block)
  proof update_model.writes_slots(job, old output, output, first, end, block)
  size + block.size
}

// A table's values come after its offsets, so its last slot has to be found before they're written.
// This goes into the tables that the changes lack, so one of those may be read once for each table
// above it. There's nowhere to keep the answers without allocating.
fn updated_slot_count(runs: [Run], stored: [u8], changes: [u8]) -> Slot {
  spec job = Update { runs, stored, changes }
  proved require job.can_go_ahead()
  decreases runs.size
  claim result == job.count()

  (in_stored, in_changes) = (Source.of(stored), Source.of(changes))
  width = max(in_stored.slot_count, in_changes.slot_count)
  var walk = Walk.of(runs), done: Slot = 0, slot_count: Slot = 0
  while done < width {
    invariant done <= width and (done == width or walk.is_at(runs, done))
    invariant slot_count == job.used(done)
    decreases width - done

    (share, end) = walk.pass_span(done, width)
    if share is :part(inner) {
      for slot in reverse done..end {
        invariant slot_count == job.used(done) and job.used(end) == job.used(slot)

        proof adds_slot(job, slot)
        proof has_size(Update {
          runs: inner,
          stored: field(stored, slot),
          changes: field(changes, slot),
        })

        // A table that the changes lack stays only for the stored fields that are left in it.
        // allow(deep-input): runs are no deeper than their schema.
        if in_changes.field(slot).is_empty()
            and updated_slot_count(inner, in_stored.field(slot), []) == 0 {
          continue
        }

        slot_count = slot + 1
        break
      }
    } else {
      source = if share is :everything { in_changes } else { in_stored }
      proof picks_source(job, share.kept(), done, end)
      slot_count = source.end_of_present(done, end, proof_only(job)) else slot_count
    }

    done = end
  }

  slot_count
}

// A table in one of the inputs, whose offsets have been checked. One that's absent has no bytes.
// Either input's table may be the shorter, so the slots past its end can be read, and are empty.
type Source { bytes: [u8], slot_count: Slot }
  claim is_source(@bytes) and @slot_count == slots_in(@bytes)

inline fn Source.of(bytes: [u8]) -> Source {
  proved require is_source(bytes)
  claim result.bytes == bytes

  if bytes.is_empty() { return Source { bytes, slot_count: 0 } }
  Source { bytes, slot_count: (Int(bytes.load_le32(offset_position(0))) - header_size(0)) / 4 }
}

inline fn Source.offset(self, slot: Slot) -> Size {
  claim result == boundary(@bytes, slot)

  if slot < @slot_count { Int(@bytes.load_le32(offset_position(slot))) } else { @bytes.size }
}

// The values of the slots from `first` up to `end`.
inline fn Source.block(self, first: Slot, end: Slot) -> [u8] {
  proved require first <= end

  @bytes[@offset(first)..@offset(end)]
}

inline fn Source.field(self, slot: Slot) -> [u8] {
  proved require slot < max_size
  claim result == field(@bytes, slot)

  @block(slot, slot + 1)
}

// One more than the last slot from `first` up to `end` that's present, if any is.
inline fn Source.end_of_present(self, first: Slot, end: Slot, job: ProofOnly<Update>) -> Slot? {
  proved require job.takes(@bytes, first, end)
  claim job.used(end) == (result else job.used(first))

  for slot in reverse first..end {
    invariant job.used(end) == job.used(slot)

    proof adds_slot(job, slot)
    if @offset(slot) < @offset(slot + 1) { return slot + 1 }
  }

  none
}
