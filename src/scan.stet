// Opens tables as `format.Table.open` does, but tests eight offsets at a time. A table is given by
// where it is in the whole listing, so that a row of offsets can be loaded past its end.

part proofs/offsets

import ./format {
  Damaged, Encoded, Slot, Table, count_slots, field, header_size, is_table, max_size,
  offset_position, offsets_rise, stored_offset,
}

// How many offsets a vector holds.
pub const row = 8

// The most slots that have a bit in `Header.present`.
pub const few = 2 * row

// `present` has a bit for each slot that isn't empty, but only if there are `few` slots or fewer.
pub type Header { pub readonly slot_count: Slot, pub readonly present: u32 }

pub spec fn Header.describes(self, table: [u8]) -> Bool {
  @slot_count == count_slots(table)
    and (@slot_count > few or every slot in 0..32 {
      has_bit32(@present, slot)
        == (slot < @slot_count and stored_offset(table, slot) < stored_offset(table, slot + 1))
    })
}

// Opens the table from `at` up to `end`. Every offset is tested, even if only one slot is wanted.
// If two slots could overlap, a field that's kept could hold the bytes of one that's excluded.
pub inline fn open(listing: [u8], at: Size, end: Size) -> Header fails Damaged {
  proved require at <= end <= listing.size
  claim succeeds == is_table(listing[at..end])
  claim if succeeds { result.describes(listing[at..end]) }
  claim if succeeds { at + header_size(result.slot_count) <= end }

  if at + header_size(few) <= listing.size {
    head = listing[at..at + header_size(few)]
    if short_slot_count(head, few, end - at) is some(slot_count) {
      var rises = rises_in_row(head, 0), falls = falls_in_row(head, 0)
      if slot_count > row {
        rises |= rises_in_row(head, row) <<% row
        falls |= falls_in_row(head, row) <<% row
      }

      prove every slot in 0..slot_count {
        has_bit32(falls, slot) == falls_at(head, slot)
          and has_bit32(rises, slot) == rises_at(head, slot)
      }

      if falls.trailing_zeros() >= slot_count {
        proof is_short_table(head, listing[at..end], slot_count)
        return Header { slot_count, present: rises & ((u32(1) << slot_count) - 1) }
      }
    }
  }

  open_long(listing, at, end)
}

// Whether all is right with a table's header, apart perhaps from the order of its offsets.
pub spec fn has_right_ends(head: [u8], count: Int, size: Int) -> Bool {
  count > 0
    and 5 + 4 * count <= head.size
    and head[0] == 0
    and stored_offset(head, 0) == 5 + 4 * count
    and stored_offset(head, count) == size
    and stored_offset(head, count - 1) != size
}

// The slot count of a table of `size` bytes, if it's from 1 to `most` and the table's tag, first
// offset and last slot are right. That leaves only the order of the offsets to test.
pub inline fn short_slot_count(head: [u8], most: Slot, size: Int) -> Slot? {
  proved require head.size >= header_size(most) and most > 0 and most <= few
  claim if result is some(count) { count <= most and has_right_ends(head, count, size) }

  // The rotation turns a wrong tag, or a header that isn't a whole number of offsets, into a huge
  // count.
  tag_and_first = head.load_le64(0) & 0xff_ffff_ffff
  rotated = (tag_and_first -% u64(header_size(1) << 8)).rotate_right(10)
  if rotated >= most { return none }

  last = Int(rotated)

  end = head.load_le32(offset_position(last + 1))
  if Int(end) != size or head.load_le32(offset_position(last)) == end { return none }
  last + 1
}

simd fn open_long(listing: [u8], at: Size, end: Size) -> Header fails Damaged {
  proved require at <= end <= listing.size
  claim succeeds == is_table(listing[at..end])
  claim if succeeds { result.describes(listing[at..end]) }
  claim if succeeds { at + header_size(result.slot_count) <= end }

  table = listing[at..end]
  first = Int(table.le32(offset_position(0)) else 0)
  if header_size(few) < first <= table.size and first % 4 == 1 and table[0] == 0 {
    head = table[..first]
    slot_count = (first - header_size(0)) / 4

    // The last row may overlap the one before it.
    var falls = falls_in_row(head, slot_count - row)
    for slot in 0..slot_count - row by row {
      invariant falls != 0 or every tested in 0..slot_count {
        slot <= tested < slot_count - row or not falls_at(head, tested)
      }

      falls |= falls_in_row(head, slot)
    }

    size = head.load_le32(first - 4)
    if falls == 0 and Int(size) == table.size and head.load_le32(first - 8) != size {
      proof is_short_table(head, table, slot_count)
      return Header { slot_count, present: 0 }
    }
  }

  open_plainly(Encoded { bytes: table, at })
}

// What's left is a table that's empty, damaged, of 2 GiB or more, or at the end of the listing.
inline fn open_plainly(encoded: Encoded) -> Header fails Damaged {
  claim succeeds == is_table(encoded.bytes)
  claim if succeeds { result.describes(encoded.bytes) }

  table = Table.open(encoded)
  var present: u32 = 0
  for slot in 0..min(table.slot_count, few) {
    invariant every k in 0..32 {
      has_bit32(present, k)
        == (k < slot and stored_offset(encoded.bytes, k) < stored_offset(encoded.bytes, k + 1))
    }

    is_present = table.offset(slot) < table.offset(slot + 1)
    present |= if is_present { u32(1) << slot } else { 0 }
  }

  Header { slot_count: table.slot_count, present }
}

// A bit for each slot from `first` on that ends before it starts. Vectors compare signed numbers
// faster, so an offset of 2 GiB or more also counts as a fall, and is left to the plain code.
pub inline fn falls_in_row(head: [u8], first: Size) -> u32 {
  proved require 4 * (first + row) + header_size(0) <= head.size
  claim every k in 0..32 {
    has_bit32(result, k) == (k < row and falls_at(head, first + k))
  }

  claim if result == 0 {
    every slot in first..first + row { not falls_at(head, slot) }
  }

  compare_row(head, first, (start, end) => start > end)
}

inline fn rises_in_row(head: [u8], first: Size) -> u32 {
  proved require 4 * (first + row) + header_size(0) <= head.size
  claim every k in 0..32 {
    has_bit32(result, k) == (k < row and rises_at(head, first + k))
  }

  compare_row(head, first, (start, end) => start < end)
}

pub spec fn falls_at(head: [u8], slot: Int) -> Bool {
  signed_offset(head, slot) > signed_offset(head, slot + 1)
}

spec fn rises_at(head: [u8], slot: Int) -> Bool {
  signed_offset(head, slot) < signed_offset(head, slot + 1)
}

spec fn signed_offset(head: [u8], slot: Int) -> Int {
  offset = stored_offset(head, slot)
  if offset < 1 << 31 { offset } else { offset - (1 << 32) }
}

inline fn compare_row(head: [u8], first: Size, holds: fn(i32, i32) -> Bool) -> u32 {
  proved require 4 * (first + row) + header_size(0) <= head.size
  claim every k in 0..32 {
    has_bit32(result, k)
      == (k < row
        and holds(i32(signed_offset(head, first + k)), i32(signed_offset(head, first + k + 1))))
  }

  offsets = head[1 + 4 * first..1 + 4 * first + 4 * (row + 1)]
  var starts = [i32(0); row], ends = [i32(0); row]
  for k in 0..row { starts[k] = i32.wrap(offsets.load_le32(4 * k)) }
  for k in 0..row { ends[k] = i32.wrap(offsets.load_le32(4 * k + 4)) }

  var bits: u32 = 0
  for k in 0..row {
    bits |= if holds(starts[k], ends[k]) { u32(1) << k } else { 0 }
  }

  bits
}

// Where a slot of the table at `at` starts in the listing.
pub inline fn slot_start(listing: [u8], at: Size, slot: Slot) -> Int {
  proved require at + header_size(slot) <= listing.size

  at + Int(listing.load_le32(at + offset_position(slot)))
}

// Where a slot starts and ends, in a table that has been opened.
pub inline fn slot_range(
  listing: [u8],
  at: Size,
  end: ProofOnly<Size>,
  slot: Slot,
) -> (Size, Size) {
  proved require at <= end <= listing.size and is_table(listing[at..end])
  proved require slot < count_slots(listing[at..end])
  claim result.0 == at + stored_offset(listing[at..end], slot)
    and result.1 == at + stored_offset(listing[at..end], slot + 1)
  claim at < result.0 <= result.1 <= end
    and listing[result.0..result.1] == field(listing[at..end], slot)

  (from, to) = (slot_start(listing, at, slot), slot_start(listing, at, slot + 1))
  if from > to or to > listing.size { panic("the table's offsets were tested") }
  (from, to)
}

// The bytes between two offsets of a table that has been opened.
pub inline fn between(listing: [u8], at: Size, from: u32, to: u32) -> [u8] {
  listing.slice(at + from, at + to) else panic("the table's offsets were tested")
}
