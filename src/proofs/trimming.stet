// The steps by which the code works out a trimmed table, from its first slot to its last.

part of trim_model

// The job of trimming one table.
pub spec data Trim { runs: List<Run>, table: List<u8> }

pub spec fn Trim.bytes(self) -> [u8] { trimmed(:part(@runs), @table) }

spec fn Trim.fields(self) -> [[u8]] { trimmed_fields(@runs, @table) }

// The result's number of slots.
pub spec fn Trim.count(self) -> Int {
  opaque

  used_slots(@fields(), @fields().size)
}

// Where a slot starts in the result.
pub spec fn Trim.start(self, slot: Int) -> Int {
  opaque

  start_of(@fields(), slot)
}

pub spec fn Trim.keeps(self, slot: Int) -> Bool {
  kept_of(@runs, slot) is not :nothing
    and stored_offset(@table, slot) < stored_offset(@table, slot + 1)
}

// Whether the last slot that's both present and kept is the one before `count`.
pub spec fn Trim.ends_at(self, count: Int) -> Bool {
  0 <= count <= count_slots(@table)
    and (count == 0 or @keeps(count - 1))
    and every slot in count..count_slots(@table) { not @keeps(slot) }
}

pub spec fn Trim.can_trim_slot(self, slot: Int) -> Bool {
  not (kept_of(@runs, slot) is :part(inner)
    and field(@table, slot).size > 0
    and not can_trim(inner, field(@table, slot)))
}

// Whether the first `done` slots can be trimmed, and end at `size` in the result.
pub spec fn Trim.has_reached(self, done: Int, size: Int) -> Bool {
  is_table(@table)
    and 0 <= done <= @count() <= count_slots(@table)
    and size == @start(done)
    and 5 + 4 * @count() <= size <= @bytes().size <= @table.size
    and @can_trim_before(done)
}

spec fn Trim.can_trim_before(self, done: Int) -> Bool {
  opaque

  every slot in 0..done { @can_trim_slot(slot) }
}

proof fn stays_within(job: Trim, slot: Int) {
  require is_table(job.table), 0 <= slot <= job.count()
  claim job.count() == used_slots(job.fields(), job.fields().size)
    and job.count() <= count_slots(job.table)
  claim job.start(slot) == start_of(job.fields(), slot)
    and job.start(slot) <= job.bytes().size <= job.table.size
  claim slot < job.count() or job.start(slot) == job.bytes().size

  trims_each_field(job.runs, job.table)
  never_grows(:part(job.runs), job.table)
  joined_grows(job.fields(), slot, job.count())
}

pub proof fn begins(job: Trim, count: Int) {
  require is_table(job.table), job.ends_at(count)
  claim count == job.count() and job.has_reached(0, 5 + 4 * count)

  trims_each_field(job.runs, job.table)
  prove every slot in 0..count_slots(job.table) { job.keeps(slot) == (job.fields()[slot].size > 0) }

  stays_within(job, 0)
}

pub proof fn ends(job: Trim, size: Int) {
  require job.has_reached(job.count(), size), job.ends_at(job.count())
  claim can_trim(job.runs, job.table) and size == job.bytes().size
}

// The slots from `first` up to `end` are dropped.
pub proof fn skips(job: Trim, first: Int, end: Int, size: Int) {
  require job.has_reached(first, size), first <= end <= job.count()
  require every slot in first..end { kept_of(job.runs, slot) is :nothing }
  decreases end
  claim job.has_reached(end, size) and job.adds(first, end, [])
  claim every slot in first..end { job.start(slot) == size }

  if first < end {
    skips(job, first, end - 1, size)
    trims_slot(job, end - 1, size)
  }
}

// The slots from `first` up to `end` are kept whole.
pub proof fn moves(job: Trim, first: Int, end: Int, size: Int) {
  require job.has_reached(first, size), first <= end <= job.count()
  require every slot in first..end { kept_of(job.runs, slot) is :everything }
  decreases end

  spec from = stored_offset(job.table, first)
  spec to = stored_offset(job.table, end)
  claim from <= to <= job.table.size
    and job.has_reached(end, size + to - from)
    and job.adds(first, end, job.table[from..to])
  claim every slot in first..end {
    job.start(slot) == size + stored_offset(job.table, slot) - from
  }

  if first < end {
    middle = stored_offset(job.table, end - 1)
    moves(job, first, end - 1, size)
    trims_slot(job, end - 1, size + middle - from)
  }
}

pub proof fn trims_slot(job: Trim, slot: Int, size: Int) {
  require job.has_reached(slot, size), slot < job.count()

  spec value = trimmed(kept_of(job.runs, slot), field(job.table, slot))
  claim size + value.size <= job.bytes().size and job.adds(slot, slot + 1, value)
  claim if job.can_trim_slot(slot) {
    job.has_reached(slot + 1, size + value.size)
  } else {
    not can_trim(job.runs, job.table)
  }

  claim field(job.table, slot).size > 0 or value.size == 0

  stays_within(job, slot + 1)
  trims_each_field(job.runs, job.table)
}

// Whether these are the result's values from slot `first` up to `end`.
pub spec fn Trim.adds(self, first: Int, end: Int, values: [u8]) -> Bool {
  joined(@fields(), end) == joined(@fields(), first) + values
}

// Whether `output` has the result's tag, and its first `done` offsets and values.
pub spec fn Trim.is_written(self, output: [u8], done: Int) -> Bool {
  opaque

  is_laid_out(output, @fields(), done)
}

pub proof fn writes_tag(job: Trim, output: [u8]) {
  require job.has_reached(0, 5 + 4 * job.count()),
    5 + 4 * job.count() <= output.size,
    output[0] == 0
  claim job.is_written(output, 0)
}

// The offsets and values of the slots from `first` up to `end` have been added.
pub proof fn writes_slots(
  job: Trim,
  before: [u8],
  after: [u8],
  first: Int,
  end: Int,
  values: [u8],
) {
  require is_table(job.table), 0 <= first <= end <= job.count(), job.is_written(before, first)
  require agree_in(before, after, 0, 1 + 4 * first),
    agree_in(before, after, 5 + 4 * job.count(), job.start(first))
  require every slot in first..end { stored_offset(after, slot) == job.start(slot) }
  require job.adds(first, end, values), appears_at(after, values, job.start(first))
  claim job.is_written(after, end)
}

pub proof fn writes_last_offset(job: Trim, before: [u8], after: [u8], size: Int) {
  require job.has_reached(job.count(), size),
    job.is_written(before, job.count()),
    size <= after.size
  require agree_outside(before, after, 1 + 4 * job.count(), 5 + 4 * job.count())
  require stored_offset(after, job.count()) == size
  claim after[..size] == job.bytes()

  finished_is_table_of(after[..size], job.fields())
}
