// Applies a plan to an encoded table. Only the tables that the plan goes into are read. Whatever is
// wholly selected is moved without being looked at.

import ../../src/format { Damaged, Encoded, NoRoom, Slot, Table, Tag, header_size, offset_position }
import ./plan { Plan }

// The number of bytes that `write` needs.
pub fn measure(plan: Plan, encoded: Encoded) -> Size fails Damaged {
  source = Table.open(encoded)
  slot_count = trimmed_slot_count(plan, source)
  var size = header_size(slot_count)
  for run in plan.runs {
    if run.start >= slot_count { break }
    end = min(run.end, slot_count)
    if run.inner is some(inner) {
      for slot in run.start..end {
        if source.get(slot) is some(child) { size += measure(inner, child) }
      }
    } else {
      size += source.block(run.start, end).size
    }
  }

  size
}

// Writes the trimmed table at the start of `output`, and returns its size.
pub fn write(plan: Plan, encoded: Encoded, edit output: [u8]) -> Size fails Damaged | NoRoom {
  source = Table.open(encoded)
  slot_count = trimmed_slot_count(plan, source)
  var size = header_size(slot_count)
  if size > output.size { fail NoRoom {} }

  output[0] = u8(Int(Tag.table))
  var next_slot = 0
  for run in plan.runs {
    if run.start >= slot_count { break }
    end = min(run.end, slot_count)

    // The dropped slots before this run are empty.
    for slot in next_slot..run.start { output.store_le32(offset_position(slot), u32(size)) }
    next_slot = end

    if run.inner is some(inner) {
      for slot in run.start..end {
        output.store_le32(offset_position(slot), u32(size))
        if source.get(slot) is some(child) { size += write(inner, child, edit output[size..]) }
      }
    } else {
      block = source.block(run.start, end)
      if block.size > output.size - size { fail NoRoom {} }
      output[size..size + block.size].copy_from(block)

      // Every value in the block moves toward the front by the same distance.
      distance = source.offset(run.start) - u32(size)
      for slot in run.start..end {
        output.store_le32(offset_position(slot), source.offset(slot) - distance)
      }

      size += block.size
    }
  }

  output.store_le32(offset_position(slot_count), u32(size))
  size
}

// A table ends at its last slot that isn't empty, so this finds the last one that's both present
// and kept.
fn trimmed_slot_count(plan: Plan, source: Table) -> Slot {
  claim result <= source.slot_count

  for run in reverse plan.runs {
    for slot in reverse run.start..min(run.end, source.slot_count) {
      if source.get(slot) is not none { return slot + 1 }
    }
  }

  0
}
