// What a selection leaves out, which is where a mask's rest comes from.

part of selection

// Whether `others` has the place just if `kept` lacks it or something in it. It's only opened if
// `kept` opens it.
pub spec fn is_complement_at(others: Kept, kept: Kept, place: Place) -> Bool {
  others.has(place) == not kept.at(place).has_all()
    and (not others.opens(place) or kept.opens(place))
}

// The places that a selection doesn't keep whole. A table that it keeps in part is in both.
pub fn complement(selection: Selection, edit budget: Budget) -> Selection fails TooLarge {
  claim if succeeds {
    every place: Place {
      place is :here or is_complement_at(result.kept(), selection.kept(), place)
    }
  }

  claim if succeeds { result.is_paid_for(old budget, budget) }

  var builder = Builder.new(2 * selection.runs.size + 1, budget)
  builder.add_complement(selection.runs)
  builder.finish(edit budget)
}

// Adds the gaps between a table's runs, and goes into the runs that aren't whole.
fn Builder.add_complement(edit self, runs: [Run]) fails TooLarge {
  proved require are_in_order(runs, @depth, 0, no_end) and @done == 0
  decreases runs.size
  claim if succeeds { @continues(old self) and @has_complemented(runs, no_end) }

  var rest = runs, done: Size = 0
  while rest is [run, ..] {
    invariant @continues(old self) and @has_complemented(runs, done)
    invariant are_left(rest, runs, @depth, done)
    decreases rest.size

    @budget.work(1)
    proof first_run(rest, runs, @depth, done)
    spec before_gap = self
    @add_whole(done, run.start)
    proof fills_gap(runs, before_gap, self, done, run.start)
    spec before = self
    if not run.is_whole {
      opened = @open(run.start, run.end)

      // allow(deep-input): runs are no deeper than their schema.
      @add_complement(inner_runs(rest))
      spec inner = @table
      proof closes_complement(inner, inner_runs(rest))
      @close(opened, keeps_empty: false, before: proof_only(before))
    } else {
      proof keeps_within(@table, @depth, 0, @done)
    }

    done = run.end
    rest = later_runs(rest)
  }

  @add_whole(done, no_end)
}
