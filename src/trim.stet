// Applies a selection to a listing. Only the tables that it goes into are read. Whatever is wholly
// selected is moved without being looked at.

import ./block
import ./format {
  Damaged, NoRoom, Slot, count_slots, header_size, is_table, max_size, offset_position,
  stored_offset,
}
import ./layout { agree_in, agree_outside, same_offsets }
import ./prefetch { cache_line, lookahead }
import ./scan { Header, between, few, open, row, slot_range, slot_start }
import ./selection {
  Outline, Run, Selection, are_runs, inner_runs, is_walk, kept_of, later_runs, marks_kept, next_run,
  starts_walk,
}
import ./trim_model { Trim, can_trim, trimmed }

// The number of bytes that `write` needs.
pub fn measure(plan: Selection, listing: [u8]) -> Size fails Damaged {
  claim succeeds == can_trim(plan.runs, listing)
  claim if succeeds { result == trimmed(plan.kept(), listing).size }

  prefetch.tables(plan.runs, listing)
  measure_top(plan, listing)
}

// Whether the job's result is the first `size` bytes of the buffer, and the rest are as they were.
spec fn has_written(job: Trim, before: [u8], after: [u8], size: Int) -> Bool {
  can_trim(job.runs, job.table)
    and 0 < size <= after.size
    and after[..size] == job.bytes()
    and agree_in(before, after, size, after.size)
}

// Writes the trimmed listing at the start of `output`, and returns its size.
pub inline fn write(plan: Selection, listing: [u8], edit output: [u8]) -> Size
    fails Damaged | NoRoom {
  spec job = Trim { runs: plan.runs, table: listing }
  claim if succeeds { has_written(job, old output, output, result) }
  claim if fails Damaged(_) { not can_trim(plan.runs, listing) }
  claim if fails NoRoom(_) { job.bytes().size > output.size }

  if plan.outline.block_end > 0 {
    size = write_top_block(plan.outline, listing, edit output, proof_only(plan.runs))
    if size > 0 { return size }
  }

  prefetch.tables(plan.runs, listing)
  write_top(plan, listing, edit output)
}

// `to_list` guesses at the room that it needs, since measuring takes nearly as long as writing.
// These sizes only decide how it gets that room.
const short_result = 128
const stack_result = 4096
const long_listing = 256 * 1024

// Returns what `write` writes.
pub inline fn to_list(plan: Selection, listing: [u8]) -> List<u8> fails Damaged {
  claim succeeds == can_trim(plan.runs, listing)
  claim if succeeds { result == trimmed(plan.kept(), listing) }

  if plan.outline.block_end > 0 and listing.size > short_result {
    // A fixed size lets this go ahead while the listing is still on its way from memory.
    var output = List.filled(short_result, u8(0))
    size = write_top_block(plan.outline, listing, edit output, proof_only(plan.runs))
    if size > 0 {
      output.truncate(size)
      return output
    }
  }

  to_list_of_any_size(plan, listing)
}

fn to_list_of_any_size(plan: Selection, listing: [u8]) -> List<u8> fails Damaged {
  claim succeeds == can_trim(plan.runs, listing)
  claim if succeeds { result == trimmed(plan.kept(), listing) }

  proof trim_model.never_grows(plan.kept(), listing)
  prefetch.tables(plan.runs, listing)

  // Measuring is quick if only the top table is opened. A mask that keeps whatever it doesn't name
  // seldom has a small result.
  is_flat = plan.runs.all(run => run.is_whole)
  if not is_flat and listing.size > stack_result and not plan.outline.seems_open_ended() {
    var scratch = [u8(0); stack_result]
    size = write_top(plan, listing, edit scratch) catch NoRoom(_) { 0 }
    if size > 0 { return scratch[..size].list() }
  }

  is_measured = listing.size > if is_flat { short_result } else { long_listing }
  room = if is_measured { measure_top(plan, listing) } else { listing.size }
  var output = List.filled(room, u8(0))
  size = write_top(plan, listing, edit output) catch NoRoom(_) { panic("a result fits its room") }
  output.truncate(size)
  if not is_measured and room > short_result { output.shrink_to_fit() }
  output
}

inline fn measure_top(plan: Selection, listing: [u8]) -> Size fails Damaged {
  claim succeeds == can_trim(plan.runs, listing)
  claim if succeeds { result == trimmed(plan.kept(), listing).size }

  // A Selection's own claims are what the walk needs.
  proof starts_walk(plan)
  measure_table(plan.runs, plan.outline.slots, listing, 0, listing.size)
}

inline fn write_top(plan: Selection, listing: [u8], edit output: [u8]) -> Size
    fails Damaged | NoRoom {
  spec job = Trim { runs: plan.runs, table: listing }
  claim if succeeds { has_written(job, old output, output, result) }
  claim if fails Damaged(_) { not can_trim(plan.runs, listing) }
  claim if fails NoRoom(_) { job.bytes().size > output.size }

  proof trim_model.never_grows(plan.kept(), listing)

  // No listing is larger than `max_size`, and so every offset in the result fits.
  write_table(
    plan.runs,
    plan.outline.slots,
    listing,
    0,
    listing.size,
    edit output.first_items(max_size),
  )
}

// Returns 0 if the listing is left to the general code.
simd fn write_top_block(
  outline: Outline,
  listing: [u8],
  edit output: [u8],
  runs: ProofOnly<[Run]>,
) -> Size {
  proved require outline.describes(runs)
  spec job = Trim { runs, table: listing }
  claim if result > 0 { has_written(job, old output, output, result) } else { output == old output }

  prefetch.lines(listing, 0, 1, 3)
  block.write<few>(outline, listing, 0, listing.size, edit output, proof_only(job)) else 0
}

simd fn measure_table(runs: [Run], kept: u32, listing: [u8], at: Size, end: Size) -> Size
    fails Damaged {
  proved require at <= end <= listing.size and are_runs(runs) and marks_kept(kept, runs)
  decreases runs.size
  spec job = Trim { runs, table: listing[at..end] }
  claim succeeds == can_trim(runs, job.table)
  claim if succeeds { result == job.bytes().size }

  slot_count = trimmed_slot_count(runs, kept, listing, at, proof_only(end), open(listing, at, end))
  var size: Size = grown(0, header_size(slot_count), end - at), rest = runs
  spec var done = 0
  while rest is [run, ..] and run.start < slot_count {
    invariant is_walk(rest, runs, done) and job.has_reached(min(done, slot_count), size)
    decreases rest.size

    proof next_run(rest, runs, done)
    proof trim_model.skips(job, done, run.start, size)
    last = min(run.end, slot_count)
    if run.is_whole {
      proof trim_model.moves(job, run.start, last, size)
      block_size = slot_start(listing, at, last) - slot_start(listing, at, run.start)
      size = grown(size, block_size, end - at)
    } else {
      inner = inner_runs(rest)
      for slot in run.start..last {
        invariant job.has_reached(slot, size)

        if slot + lookahead < last {
          prefetch.item(listing, slot_start(listing, at, slot + lookahead))
        }

        (from, to) = slot_range(listing, at, proof_only(end), slot)
        spec inside = Trim { runs: inner, table: listing[from..to] }
        proof trim_model.trims_slot(job, slot, size)
        if block.measure(run.inner, listing, from, to, proof_only(inside)) is some(measured) {
          size = grown(size, measured, end - at)
        } else if from < to {
          // allow(deep-input): runs are no deeper than their schema.
          size = grown(size, measure_table(inner, run.inner.slots, listing, from, to), end - at)
        }
      }
    }

    spec done = run.end
    rest = later_runs(rest)
  }

  proof next_run(rest, runs, done)
  proof trim_model.skips(job, min(done, slot_count), slot_count, size)
  proof trim_model.ends(job, size)
  size
}

inline fn grown(size: Size, more: Int, source_size: Size) -> Size {
  proved require 0 <= more <= source_size - size

  if more < 0 or more > source_size - size { panic("a table only loses bytes") }
  size + more
}

simd fn write_table(
  runs: [Run],
  kept: u32,
  listing: [u8],
  at: Size,
  end: Size,
  edit output: [u8],
) -> Size fails Damaged | NoRoom {
  proved require at <= end <= listing.size and output.size <= max_size
  proved require are_runs(runs) and marks_kept(kept, runs)
  decreases runs.size
  spec job = Trim { runs, table: listing[at..end] }
  claim if succeeds { has_written(job, old output, output, result) }
  claim if fails Damaged(_) { not can_trim(runs, job.table) }
  claim if fails NoRoom(_) { is_table(job.table) and job.bytes().size > output.size }

  slot_count = trimmed_slot_count(runs, kept, listing, at, proof_only(end), open(listing, at, end))
  var size = header_size(slot_count)
  if size > output.size { fail NoRoom {} }
  head = listing[at..at + size]

  output[0] = 0

  // The tag is the base case: no slots are written yet.
  proof trim_model.writes_tag(job, output)
  var next_slot: Slot = 0, rest = runs
  spec var done = 0
  while next_slot < slot_count {
    invariant is_walk(rest, runs, done) and next_slot == min(done, slot_count)
    invariant is_under_way(job, old output, output, next_slot, size)
    invariant header_size(slot_count) <= size <= output.size
    decreases rest.size

    proof next_run(rest, runs, done)
    [run, ..] = rest else panic("the last slot is in a run")
    (first, last) = (min(run.start, slot_count), min(run.end, slot_count))
    prove first == run.start
    write_gap(next_slot, first, size, edit output, proof_only(job))
    next_slot = last
    spec done = run.end

    if run.is_whole {
      size = write_run(listing, at, head, first, last, size, edit output, proof_only(job))
      rest = rest[1..]
    } else {
      inner = inner_runs(rest)
      outline = run.inner
      for slot in first..last {
        invariant is_under_way(job, old output, output, slot, size)
        invariant header_size(slot_count) <= size <= output.size

        spec before = output
        spec start = size
        output.store_le32(offset_position(slot), u32(size))
        spec with_offset = output
        prove stored_offset(output, slot) == size
        if slot + lookahead < last { prefetch.item(listing, at + offset(head, slot + lookahead)) }

        (from, to) = slot_range(listing, at, proof_only(end), slot)
        spec inside = Trim { runs: inner, table: listing[from..to] }
        prove kept_of(runs, slot) == :part(inner)
        proof trim_model.trims_slot(job, slot, size)
        if outline.block_end > 0
            and block.write<row>(
              outline,
              listing,
              from,
              to,
              edit output[size..],
              proof_only(inside),
            ) is some(written) {
          size += written

          // Where items keep this much, most of the list is being copied, and not picked from.
          if written > cache_line { prefetch.stream(listing, from) }
        } else if from < to {
          // allow(deep-input): runs are no deeper than their schema.
          size += write_table(inner, outline.slots, listing, from, to, edit output[size..])
        }

        prove agree_outside(with_offset, output, start, size)
          and appears_at(output, inside.bytes(), start)
        proof same_offsets(with_offset, output, slot + 1)
        proof trim_model.writes_slots(job, before, output, slot, slot + 1, inside.bytes())
      }

      rest = later_runs(rest)
    }
  }

  spec before = output
  output.store_le32(offset_position(slot_count), u32(size))
  proof trim_model.ends(job, size)
  proof trim_model.writes_last_offset(job, before, output, size)
  size
}

// Whether the first `done` slots are written, and the buffer is as it was from `size` on.
spec fn is_under_way(job: Trim, before: [u8], output: [u8], done: Int, size: Int) -> Bool {
  job.has_reached(done, size)
    and job.is_written(output, done)
    and size <= output.size <= max_size
    and agree_in(before, output, size, output.size)
}

// The dropped slots from `first` up to `last` are empty.
inline fn write_gap(first: Slot, last: Slot, size: Size, edit output: [u8], job: ProofOnly<Trim>) {
  proved require is_under_way(job, output, output, first, size) and first <= last <= job.count()
  proved require every slot in first..last { kept_of(job.runs, slot) is :nothing }
  claim is_under_way(job, old output, output, last, size)

  for slot in first..last {
    invariant agree_outside(old output, output, offset_position(first), offset_position(slot))
    invariant every done in first..slot { stored_offset(output, done) == size }

    output.store_le32(offset_position(slot), u32(size))
  }

  proof trim_model.skips(job, first, last, size)
  proof trim_model.writes_slots(job, old output, output, first, last, [])
}

// Moves the slots from `first` up to `last` as one block, to `size`. Returns where they end.
inline fn write_run(
  listing: [u8],
  at: Size,
  head: [u8],
  first: Slot,
  last: Slot,
  size: Size,
  edit output: [u8],
  job: ProofOnly<Trim>,
) -> Size fails NoRoom {
  proved require is_under_way(job, output, output, first, size) and first <= last <= job.count()
  proved require every slot in first..last { kept_of(job.runs, slot) is :everything }
  proved require at + job.table.size <= listing.size
    and job.table == listing[at..at + job.table.size]
  proved require head == job.table[..5 + 4 * job.count()]
  claim if succeeds {
    is_under_way(job, old output, output, last, result) and result >= size
  } else {
    job.bytes().size > output.size
  }

  proof trim_model.moves(job, first, last, size)
  prove every slot in 0..last + 1 { stored_offset(head, slot) == stored_offset(job.table, slot) }
  (from, to) = (offset(head, first), offset(head, last))
  block = between(listing, at, from, to)
  if block.size > output.size - size { fail NoRoom {} }

  // Every value in the block moves toward the front by the same distance.
  distance = from -% u32(size)
  for slot in first..last {
    invariant agree_outside(old output, output, offset_position(first), offset_position(slot))
    invariant every done in first..slot { stored_offset(output, done) == job.start(done) }

    spec before = output
    prove from <= offset(head, slot) <= to and offset(head, slot) -% distance == job.start(slot)
    output.store_le32(offset_position(slot), offset(head, slot) -% distance)
    proof same_offsets(before, output, slot)
  }

  output[size..size + block.size].copy_from(block)
  proof trim_model.writes_slots(job, old output, output, first, last, block)
  size + block.size
}

// A table ends at its last slot that isn't empty, so this finds the last one that's both present
// and kept.
inline fn trimmed_slot_count(
  runs: [Run],
  kept: u32,
  listing: [u8],
  at: Size,
  end: ProofOnly<Size>,
  source: Header,
) -> Slot {
  proved require at <= end <= listing.size and are_runs(runs) and marks_kept(kept, runs)
  spec job = Trim { runs, table: listing[at..end] }
  proved require is_table(job.table) and source.describes(job.table)
  claim result == job.count() and job.ends_at(result) and job.has_reached(0, header_size(result))

  proof highest_common_bit(source.present, kept)
  count = if source.slot_count <= few {
    (source.present & kept).bit_width()
  } else {
    last_kept(runs, listing, at, source.slot_count, proof_only(job))
  }

  proof trim_model.begins(job, count)
  count
}

proof fn highest_common_bit(a: u32, b: u32) {
  spec width = (a & b).bit_width()
  claim 0 <= width <= 32 and every k in 0..32 {
    (k < width or not (has_bit32(a, k) and has_bit32(b, k)))
      and (k != width - 1 or (has_bit32(a, k) and has_bit32(b, k)))
  } by bits
}

fn last_kept(runs: [Run], listing: [u8], at: Size, slot_count: Slot, job: ProofOnly<Trim>) -> Slot {
  proved require at + job.table.size <= listing.size
    and job.table == listing[at..at + job.table.size]
  proved require job.runs == runs
    and are_runs(runs)
    and is_table(job.table)
    and slot_count == count_slots(job.table)
  claim job.ends_at(result)

  var count: Slot = 0, rest = runs
  spec var done = 0
  while rest is [run, ..] and run.start < slot_count {
    invariant is_walk(rest, runs, done)
      and count <= min(done, slot_count)
      and (count == 0 or job.keeps(count - 1))
    invariant every slot in count..min(done, slot_count) { not job.keeps(slot) }
    decreases rest.size

    proof next_run(rest, runs, done)
    for slot in reverse run.start..min(run.end, slot_count) {
      invariant every later in slot..min(run.end, slot_count) { not job.keeps(later) }

      if slot_start(listing, at, slot) == slot_start(listing, at, slot + 1) { continue }
      count = slot + 1
      break
    }

    spec done = run.end
    rest = later_runs(rest)
  }

  proof next_run(rest, runs, done)
  count
}

inline fn offset(head: [u8], slot: Slot) -> u32 {
  proved require header_size(slot) <= head.size
  claim result == stored_offset(head, slot)

  head.load_le32(offset_position(slot))
}
