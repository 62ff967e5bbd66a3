// Checks a listing against its schema. It accepts the same listings as `reader.decode`, and gives
// the same failures.

import ./format { Damaged, Tag, count_slots, field, is_table }
import ./prefetch
import ./scan { open, slot_range }
import ./shape { Shape }

// Whether the bytes are a value of this shape.
pub spec fn is_valid(shape: Shape, value: [u8]) -> Bool {
  decreases value.size

  if value.size == 0 { return false }
  match shape {
    :bool => value[0] == Int(Tag.bool) and value.size == 2 and value[1] <= 1
    :int => value[0] == Int(Tag.int) and value.size == 9
    :float => value[0] == Int(Tag.float) and value.size == 9
    :text => value[0] == Int(Tag.text) and is_utf8(value)
    :bytes => value[0] == Int(Tag.bytes)
    :record(_) | :list(_) => is_table(value)
      and has_slots(shape, count_slots(value))
      and every slot in 0..count_slots(value) {
        field(value, slot).size == 0 or is_valid(shape.of_slot(slot), field(value, slot))
      }
  }
}

pub spec fn has_slots(shape: Shape, count: Int) -> Bool {
  if shape is :record(fields) { count <= fields.size } else { true }
}

pub fn check_listing(root: Shape, listing: [u8]) fails Damaged {
  claim succeeds == is_valid(root, listing)

  prefetch.lines(listing, 0, 1, min(32, listing.size / 64))
  check_value(root, listing, 0, listing.size)
}

pub inline fn check_value(shape: Shape, listing: [u8], at: Size, end: Size) fails Damaged {
  proved require at <= end <= listing.size
  claim succeeds == is_valid(shape, listing[at..end])

  value = listing[at..end]
  match shape {
    :bool => check_scalar(value, at, :bool, value.size == 2 and value[1] <= 1)
    :int => check_scalar(value, at, :int, value.size == 9)
    :float => check_scalar(value, at, :float, value.size == 9)
    :text => check_scalar(value, at, :text, is_text(listing, at, end))
    :bytes => check_scalar(value, at, :bytes, true)
    :record(_) | :list(_) => check_table(shape, listing, at, end)
  }
}

inline fn check_scalar(value: [u8], at: Size, tag: Tag, has_valid_contents: Bool) fails Damaged {
  if value.is_empty() or value[0] != Int(tag) { fail Damaged { at, damage: :wrong_type } }
  if not has_valid_contents { fail Damaged { at, damage: :bad_contents } }
}

simd fn check_table(shape: Shape, listing: [u8], at: Size, end: Size) fails Damaged {
  proved require at <= end <= listing.size and shape.is_table()
  claim succeeds == is_valid(shape, listing[at..end])

  prefetch.stream(listing, at)

  spec table = listing[at..end]

  slot_count = open(listing, at, end).slot_count
  if shape is :record(fields) {
    if slot_count > fields.size { fail Damaged { at, damage: :unknown_field } }
    for slot in 0..slot_count {
      invariant every done in 0..slot {
        field(table, done).size == 0 or is_valid(shape.of_slot(done), field(table, done))
      }

      (from, to) = slot_range(listing, at, proof_only(end), slot)
      if from < to { check_value(fields[slot].1, listing, from, to) }
    }
  } else if shape is :list(item) {
    for slot in 0..slot_count {
      invariant every done in 0..slot {
        field(table, done).size == 0 or is_valid(shape.of_slot(done), field(table, done))
      }

      (from, to) = slot_range(listing, at, proof_only(end), slot)
      if from < to { check_value(item, listing, from, to) }
    }
  }
}

// A text's tag is ASCII, so it can be tested along with the contents. Most texts are short and all
// ASCII, and a branch on their size would often be guessed wrong.
inline fn is_text(listing: [u8], at: Size, end: Size) -> Bool {
  proved require at <= end <= listing.size
  claim result == is_utf8(listing[at..end])

  if end - at <= 64 and at + 64 <= listing.size {
    window = listing[at..at + 64]
    if high_bytes(window).trailing_zeros() >= end - at { return true }
  }

  listing[at..end].utf8() is not none
}

// A bit for each of 64 bytes that isn't ASCII.
inline fn high_bytes(window: [u8]) -> u64 {
  proved require window.size == 64
  claim every k in 0..64 { has_bit(result, k) == (window[k] >= 0x80) }

  var high: u64 = 0
  for half in 0..2 {
    var bits: u32 = 0
    for k in 0..32 {
      invariant every j in 0..32 {
        has_bit32(bits, j) == (j < k and window[32 * half + j] >= 0x80)
      }

      bits |= if window[32 * half + k] >= 0x80 { u32(1) << k } else { 0 }
    }

    high |= u64(bits) << (32 * half)
  }

  high
}
