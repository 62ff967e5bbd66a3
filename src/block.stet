// The commonest trim of all: a short table that keeps one block of neighboring fields, such as a
// review's score, or a photo without its preview. This handles the usual case in a few dozen
// instructions, and leaves the rest to the general code, including every failure.

import ./format { Slot, header_size, offset_position }
import ./scan { between, falls_in_row, few, row, short_slot_count }
import ./selection { Outline }

// The block of the table from `at` up to `end` is from `from` up to `to`, counted from its tag.
data Block { from: u32, to: u32 }

// Finds the block in a valid table of at most `most` slots, if the block's last slot is present.
inline fn find<most>(outline: Outline, head: [u8], size: Int) -> Block? {
  slot_count = try short_slot_count(head, most, size)
  block_end = Int(outline.block_end)
  if slot_count < block_end or slot_count > outline.block_limit or block_end == 0 { return none }

  var falls = falls_in_row(head, 0)
  if most > row { falls |= falls_in_row(head, row) <<% row }
  if falls.trailing_zeros() < slot_count { return none }

  to = head.load_le32(offset_position(block_end))
  if head.load_le32(offset_position(block_end - 1)) == to { return none }
  Block { from: head.load_le32(offset_position(Int(outline.block_start))), to }
}

// The size that `write` would give the table from `at` up to `end`.
pub inline fn measure(outline: Outline, listing: [u8], at: Size, end: Size) -> Int? {
  if outline.block_end == 0 or at > listing.size - header_size(row) { return none }
  Block { from, to } = try find<row>(outline, listing[at..at + header_size(row)], end - at)
  header_size(Int(outline.block_end)) + Int(to) - Int(from)
}

// Trims the table from `at` up to `end`, and returns its new size. If it returns none, it has
// written nothing.
pub inline fn write<most>(
  outline: Outline,
  listing: [u8],
  at: Size,
  end: Size,
  edit output: [u8],
) -> Size? {
  proved require most == row or most == few

  if at > listing.size - header_size(most) { return none }
  head = listing[at..at + header_size(most)]
  Block { from, to } = try find<most>(outline, head, end - at)

  slot_count = Int(outline.block_end)
  header = header_size(slot_count)
  block = between(listing, at, from, to)
  size = header + block.size
  if size > output.size or size < header_size(3) { return none }

  // Offsets are written four at a time. The block then overwrites any that are left over.
  output[0] = 0
  write_four_offsets(head, 0, from, u32(header), edit output)
  if slot_count > 3 {
    write_four_offsets(head, slot_count - 3, from, u32(header), edit output)
  }

  edit target = output[header..size]
  if most > row and 32 <= block.size <= 96 {
    move_in_three(block, edit target)
  } else if 8 <= block.size <= 16 {
    target.store_le64(0, block.load_le64(0))
    target.store_le64(block.size - 8, block.load_le64(block.size - 8))
  } else {
    target.copy_from(block)
  }

  size
}

// The slots before the block are empty, and those in it move from `from` to the end of the header.
inline fn write_four_offsets(head: [u8], first: Slot, from: u32, header: u32, edit output: [u8]) {
  at = offset_position(first)
  source = head[at..at + 16]
  edit target = output[at..at + 16]
  var offsets = [u32(0); 4]
  for k in 0..4 {
    offsets[k] = max(source.load_le32(4 * k), from) +% (header -% from)
  }

  for k in 0..4 { target.store_le32(4 * k, offsets[k]) }
}

// Has no branch on the size. One that was guessed wrong would wait for the listing to come from
// memory, and keep the processor from starting on the caller's next one.
inline fn move_in_three(block: [u8], edit target: [u8]) {
  last = block.size - 32
  middle = last / 2
  target[..32].copy_from(block[..32])
  target[middle..middle + 32].copy_from(block[middle..middle + 32])
  target[last..last + 32].copy_from(block[last..last + 32])
}
