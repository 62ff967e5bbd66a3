// What one call may spend on making a mask. It's counted and not measured, so that the same
// requests are refused on every machine.

import ./shape { Shape }

pub data TooLarge {}

TooLarge is Shown {
  fn text(self) -> Text { "the mask is too large" }
}

// A run takes 40 bytes, so this many take 60 MB. That leaves the rest of 100 MB for a path's own
// parts, the stack and what the allocator wastes.
pub const max_runs = 1_500_000

// A parsed path takes up to 16 times its size, and a BadPath holds a copy of it.
pub const max_path_size = 100_000

// A search keeps at least one state for each table that it's inside, so this limits the stack too.
pub const max_states = 20_000

pub type Room = Int where 0 <= it <= max_runs

// A search or a merge can work for years and keep almost nothing. This takes about 0.4 s.
const max_steps = 50_000_000

// Comparing this much of two names takes about as long as any other step.
const name_bytes_per_step = 64

// The steps that it takes to try a path on one slot. The larger a schema is, the less of it stays
// in the processor's cache, until every try waits for memory.
pub type TryCost = Int where 1 <= it <= max_try_cost

const max_try_cost = 20
const shapes_per_step = 20_000

pub fn try_cost_in(root: Shape) -> TryCost {
  1 + min(count_shapes(root) / shapes_per_step, max_try_cost - 1)
}

// How many fields and lists' items a shape describes, as far as that can raise the cost of a try.
fn count_shapes(shape: Shape) -> Size {
  most = max_try_cost * shapes_per_step
  match shape {
    :record(fields) => {
      var count: Size = 0
      for (_, inner) in fields { count = min(count + 1 + count_shapes(inner), most) }
      count
    }
    :list(item) => min(1 + count_shapes(item), most)
    :bool | :int | :float | :text | :bytes => 0
  }
}

// How many more runs the call may allocate, and how many more steps it may take.
pub data Budget { room: Room = max_runs, steps: Size = max_steps, try_cost: TryCost = 1 }

// Call this before allocating.
pub inline fn Budget.hold(edit self, runs: Int) fails TooLarge {
  proved require runs >= 0
  claim succeeds == (runs <= old @room)
  claim if succeeds { @room == old @room - runs }

  if runs > @room { fail TooLarge {} }
  @room -= runs
}

// Gives back the room of runs that were held, and are no longer needed.
pub inline fn Budget.release(edit self, runs: Int) {
  proved require 0 <= runs <= max_runs - @room
  claim @room == old @room + runs

  @room += runs
}

// A step is to read a byte of a path, or to merge or copy a run. Trying a path on a slot takes one
// or more, which `pay_for_tries` and `pay_for_search` work out.
pub inline fn Budget.work(edit self, steps: Size) fails TooLarge {
  claim @room == old @room

  if steps > @steps { fail TooLarge {} }
  @steps -= steps
}

// Pays for trying a path on slots, where each try may compare a name of this size.
pub inline fn Budget.pay_for_tries(edit self, tries: Size, name_size: Size) fails TooLarge {
  claim @room == old @room

  @compare_names(tries, @try_cost, name_size)
}

// Pays for a search for a name, which passed this many fields. After the first they're read in a
// row, which hides most of the wait for memory.
pub inline fn Budget.pay_for_search(edit self, passed: Size, name_size: Size) fails TooLarge {
  claim @room == old @room

  @pay_for_tries(1, name_size)
  @compare_names(passed, (@try_cost + 3) / 4, name_size)
}

inline fn Budget.compare_names(edit self, count: Size, cost: TryCost, name_size: Size)
    fails TooLarge {
  claim @room == old @room

  steps = count.checked_mul(cost + name_size / name_bytes_per_step) else fail TooLarge {}
  @work(Size.of(steps) else fail TooLarge {})
}
