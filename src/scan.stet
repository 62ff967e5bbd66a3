// Opens tables as `format.Table.open` does, but tests eight offsets at a time. A table is given by
// where it is in the whole listing, so that a row of offsets can be loaded past its end.

import ./format { Damaged, Encoded, Slot, Table, header_size, max_size, offset_position }

// How many offsets a vector holds.
pub const row = 8

// The most slots that have a bit in `Header.present`.
pub const few = 2 * row

// `present` has a bit for each slot that isn't empty, but only if there are `few` slots or fewer.
pub type Header { pub readonly slot_count: Slot, pub readonly present: u32 }
  claim if @slot_count <= few { @present < 1 << @slot_count }

// Opens the table from `at` up to `end`. Every offset is tested, even if only one slot is wanted.
// If two slots could overlap, a field that's kept could hold the bytes of one that's excluded.
pub inline fn open(listing: [u8], at: Size, end: Size) -> Header fails Damaged {
  proved require at <= end <= listing.size
  claim if succeeds { at + header_size(result.slot_count) <= listing.size }

  if at + header_size(few) <= listing.size {
    head = listing[at..at + header_size(few)]
    if short_slot_count(head, few, end - at) is some(slot_count) {
      var rises = rises_in_row(head, 0), falls = falls_in_row(head, 0)
      if slot_count > row {
        rises |= rises_in_row(head, row) <<% row
        falls |= falls_in_row(head, row) <<% row
      }

      if falls.trailing_zeros() >= slot_count {
        return Header { slot_count, present: rises & ((u32(1) << slot_count) - 1) }
      }
    }
  }

  open_long(listing, at, end)
}

// The slot count of a table of `size` bytes, if it's from 1 to `most` and the table's tag, first
// offset and last slot are right. That leaves only the order of the offsets to test.
pub inline fn short_slot_count(head: [u8], most: Slot, size: Int) -> Slot? {
  proved require head.size >= header_size(most) and most > 0

  // The rotation turns a wrong tag, or a header that isn't a whole number of offsets, into a huge
  // count.
  tag_and_first = head.load_le64(0) & 0xff_ffff_ffff
  rotated = (tag_and_first -% u64(header_size(1) << 8)).rotate_right(10)
  if rotated >= most { return none }

  last = Int(rotated)
  end = head.load_le32(offset_position(last + 1))
  if Int(end) != size or head.load_le32(offset_position(last)) == end { return none }
  last + 1
}

simd fn open_long(listing: [u8], at: Size, end: Size) -> Header fails Damaged {
  proved require at <= end <= listing.size
  claim if succeeds { at + header_size(result.slot_count) <= end }

  table = listing[at..end]
  first = Int(table.le32(offset_position(0)) else 0)
  if header_size(few) < first <= table.size and first % 4 == 1 and table[0] == 0 {
    head = table[..first]
    slot_count = (first - header_size(0)) / 4

    // The last row may overlap the one before it.
    var falls = falls_in_row(head, slot_count - row)
    for slot in 0..slot_count - row by row { falls |= falls_in_row(head, slot) }

    size = head.load_le32(first - 4)
    if falls == 0 and Int(size) == table.size and head.load_le32(first - 8) != size {
      return Header { slot_count, present: 0 }
    }
  }

  open_plainly(Encoded { bytes: table, at })
}

// What's left is a table that's empty, damaged, of 2 GiB or more, or at the end of the listing.
inline fn open_plainly(encoded: Encoded) -> Header fails Damaged {
  claim if succeeds { header_size(result.slot_count) <= encoded.bytes.size }

  table = Table.open(encoded)
  var present: u32 = 0
  for slot in 0..min(table.slot_count, few) {
    present |= u32(Int(table.offset(slot) < table.offset(slot + 1))) << slot
  }

  Header { slot_count: table.slot_count, present }
}

// A bit for each slot from `first` on that ends before it starts. Vectors compare signed numbers
// faster, so an offset of 2 GiB or more also counts as a fall, and is left to the plain code.
pub inline fn falls_in_row(head: [u8], first: Size) -> u32 {
  proved require 4 * (first + row) + header_size(0) <= head.size

  compare_row(head, first, (start, end) => start > end)
}

inline fn rises_in_row(head: [u8], first: Size) -> u32 {
  compare_row(head, first, (start, end) => start < end)
}

inline fn compare_row(head: [u8], first: Size, holds: fn(i32, i32) -> Bool) -> u32 {
  offsets = head[1 + 4 * first..1 + 4 * first + 4 * (row + 1)]
  var starts = [i32(0); row], ends = [i32(0); row]
  for k in 0..row { starts[k] = i32.wrap(offsets.load_le32(4 * k)) }
  for k in 0..row { ends[k] = i32.wrap(offsets.load_le32(4 * k + 4)) }

  var bits: u32 = 0
  for k in 0..row {
    bits |= if holds(starts[k], ends[k]) { u32(1) << k } else { 0 }
  }

  bits
}

// Where a slot of the table at `at` starts in the listing.
pub inline fn slot_start(listing: [u8], at: Size, slot: Slot) -> Int {
  proved require at + header_size(slot) <= listing.size

  at + Int(listing.load_le32(at + offset_position(slot)))
}

// Where a slot starts and ends, in a table that has been opened.
pub inline fn slot_range(listing: [u8], at: Size, slot: Slot) -> (Size, Size) {
  proved require at + header_size(slot) + 4 <= listing.size and slot < max_size

  (from, to) = (slot_start(listing, at, slot), slot_start(listing, at, slot + 1))
  if from > to or to > listing.size { panic("the table's offsets were tested") }
  (from, to)
}

// The bytes between two offsets of a table that has been opened.
pub inline fn between(listing: [u8], at: Size, from: u32, to: u32) -> [u8] {
  listing.slice(at + from, at + to) else panic("the table's offsets were tested")
}
