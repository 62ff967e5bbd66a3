// What one call may spend on making a mask. It's counted and not measured, so that the same
// requests are refused on every machine.

pub data TooLarge {}

TooLarge is Shown {
  fn text(self) -> Text { "the mask is too large" }
}

// A run takes 40 bytes, so this many take 60 MB. That leaves the rest of 100 MB for a path's own
// parts, the stack and what the allocator wastes.
pub const max_runs = 1_500_000

// A parsed path takes up to 16 times its size, and a BadPath holds a copy of it.
pub const max_path_size = 100_000

// A search keeps at least one state for each table that it's inside, so this limits the stack too.
pub const max_states = 20_000

pub type Room = Int where 0 <= it <= max_runs

// A search or a merge can work for years and keep almost nothing. This takes about 0.4 s.
const max_steps = 50_000_000

// How many more runs the call may allocate, and how many more steps it may take.
pub data Budget { room: Room = max_runs, steps: Size = max_steps }

// Call this before allocating.
pub inline fn Budget.hold(edit self, runs: Int) fails TooLarge {
  proved require runs >= 0
  claim succeeds == (runs <= old @room)
  claim if succeeds { @room == old @room - runs }

  if runs > @room { fail TooLarge {} }
  @room -= runs
}

// A step is to read a byte of a path, to try one of its states on a slot, or to merge or copy a
// run.
pub inline fn Budget.work(edit self, steps: Size) fails TooLarge {
  claim @room == old @room

  if steps > @steps { fail TooLarge {} }
  @steps -= steps
}
