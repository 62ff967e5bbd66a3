// Asks for the parts of a listing that trimming will read, before it gets to them.
//
// A listing is usually in main memory, and each table has to arrive before the ones inside it can
// be found. Trimming goes depth first, so it would wait for them one at a time. This goes a level
// at a time, and waits about once for each. The offsets that it follows aren't checked yet, so
// nothing may depend on what it reads.

import ./format { header_size, offset_position }
import ./selection { Run, are_runs, inner_runs, is_walk, later_runs, next_run }

// How many of a list's items are asked for at once. Trimming then keeps this far ahead of itself.
pub const lookahead = 16

// Going deeper cost more than it saved.
const levels = 3

pub const cache_line = 64

// The sizes below are guesses at a hotel listing's layout, and only affect speed. Time a change to
// one with bench/traffic.stet.

// An item's offsets and the start of its first fields. A photo's offsets take 25 bytes of this.
const item_head = 44

// A single table that's gone into is often a short list, whose first item follows its offsets. A
// line and a half reaches into a third line only if the table starts late in its first.
const table_head = cache_line + cache_line / 2

// The lines of a long list's offsets, which is enough for about 100 items.
const list_head_lines = 7

// `stream` asks for what's 2 KB ahead, so that it has time to arrive. It's called once for each
// item, so it takes about as many lines as a photo or a review has.
const stream_distance = 32
const stream_lines = 5

pub inline fn tables(runs: [Run], listing: [u8]) {
  proved require are_runs(runs)

  if listing.size <= 16 * cache_line { return }

  lines(listing, 0, 1, 4)
  for depth in 0..levels {
    if not tables_below(runs, listing, depth) { return }
  }
}

// The offsets and first fields of a list's item.
pub inline fn item(listing: [u8], at: Size) {
  listing.prefetch(at)
  listing.prefetch(at + item_head)
}

// What comes a little after `at`, for when most of a listing is being copied.
pub inline fn stream(listing: [u8], at: Size) {
  lines(listing, at, stream_distance, stream_distance + stream_lines)
}

// The cache lines from `first` up to `end`, counted from the one that has `at`.
pub inline fn lines(listing: [u8], at: Size, first: Int, end: Int) {
  require 0 <= first and end <= 64

  for line in first..end { listing.prefetch(at + line * cache_line) }
}

// Asks for what's kept in the tables that are `depth` below this one. Returns whether any of that
// has tables to open. `table` runs on to the end of the listing.
fn tables_below(runs: [Run], table: [u8], depth: Int) -> Bool {
  proved require are_runs(runs)
  decreases max(depth, 0)

  slot_count = (Int(table.le32(offset_position(0)) else 0) - header_size(0)) >> 2
  if slot_count <= 0 or header_size(slot_count) > table.size { return false }

  var rest = runs, goes_deeper = false
  spec var done = 0
  while rest is [run, ..] and run.start < slot_count {
    invariant is_walk(rest, runs, done)
    decreases rest.size

    end = min(min(run.end, slot_count), run.start + lookahead)
    has_tables = run.inner_size > 0 and run.inner.block_end == 0
    if depth > 0 {
      if has_tables {
        for slot in run.start..end {
          inner = table.slice(offset(table, slot), table.size) else break

          // allow(deep-input): `depth` starts below `levels`.
          if tables_below(inner_runs(rest), inner, depth - 1) { goes_deeper = true }
        }
      }
    } else if run.is_whole {
      item(table, offset(table, run.start))
    } else if run.end > run.start + 1 {
      for slot in run.start..end { item(table, offset(table, slot)) }
    } else {
      at = offset(table, run.start)
      lines(table, at, 0, 2)
      table.prefetch(at + table_head)

      // If all of its slots are kept, it's probably a list, with a long header.
      if has_tables and run.inner.seems_open_ended() { lines(table, at, 2, list_head_lines) }
    }

    if depth == 0 and has_tables { goes_deeper = true }
    spec done = run.end
    rest = later_runs(rest)
  }

  goes_deeper
}

inline fn offset(table: [u8], slot: Size) -> Size { Int(table.load_le32(offset_position(slot))) }
