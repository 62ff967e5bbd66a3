// The steps by which the code works out an updated table, from its first slot to its last.

part of update_model

// The job of updating one table.
pub spec data Update { runs: List<Run>, stored: List<u8>, changes: List<u8> }

pub spec fn Update.bytes(self) -> [u8] { updated(:part(@runs), @stored, @changes) }

// How many slots the longer input has.
pub spec fn Update.width(self) -> Int { max(slots_in(@stored), slots_in(@changes)) }

pub spec fn Update.fields(self) -> [[u8]] {
  opaque

  updated_before(@runs, @stored, @changes, @width())
}

// The result's value in a slot.
pub spec fn Update.value(self, slot: Int) -> [u8] {
  updated(kept_of(@runs, slot), field(@stored, slot), field(@changes, slot))
}

// How many of the first `end` slots are left, once the empty ones at the end are dropped.
pub spec fn Update.used(self, end: Int) -> Int { used_slots(@fields(), end) }

// The result's number of slots.
pub spec fn Update.count(self) -> Int { @used(@width()) }

// The size of the first `end` values.
pub spec fn Update.values(self, end: Int) -> Int { joined(@fields(), end).size }

// Where a slot starts in the result.
pub spec fn Update.start(self, slot: Int) -> Int { 5 + 4 * @count() + @values(slot) }

// Whether both inputs are known to have tables wherever the runs go.
pub spec fn Update.can_go_ahead(self) -> Bool {
  are_runs(@runs) and can_enter(@runs, @stored) and can_enter(@runs, @changes)
}

// Whether the first `done` slots are sound, and leave this many slots and bytes of values.
pub spec fn Update.has_measured(self, done: Int, count: Int, values: Int) -> Bool {
  count == @used(done)
    and values == @values(done)
    and values
      <= boundary(@stored, done)
        - boundary(@stored, 0)
        + boundary(@changes, done)
        - boundary(@changes, 0)
    and every slot in 0..done {
      if kept_of(@runs, slot) is :part(inner) { can_enter(inner, field(@stored, slot)) }
    }
}

// Where a slot starts in a value that's a table or absent. Those past its end are empty.
pub spec fn boundary(value: [u8], slot: Int) -> Int {
  claim 0 <= result <= value.size

  if 0 <= slot < slots_in(value) { stored_offset(value, slot) } else { value.size }
}

pub spec fn is_source(value: [u8]) -> Bool { value.size == 0 or is_table(value) }

proof fn updates_first_fields(job: Update, end: Int) {
  require 0 <= end <= job.width()
  decreases end

  spec fields = updated_before(job.runs, job.stored, job.changes, end)
  claim fields.size == end and every slot in 0..end { fields[slot] == job.value(slot) }

  if end > 0 { updates_first_fields(job, end - 1) }
}

pub proof fn updates_each_field(job: Update) {
  claim job.fields().size == job.width()
    and every slot in 0..job.width() { job.fields()[slot] == job.value(slot) }

  updates_first_fields(job, job.width())
}

proof fn adds_nothing_after(fields: [[u8]], first: Int, end: Int) {
  require 0 <= first <= end <= fields.size, every slot in first..end { fields[slot].size == 0 }
  decreases end
  claim joined(fields, end) == joined(fields, first)

  if first < end { adds_nothing_after(fields, first, end - 1) }
}

pub proof fn has_size(job: Update) {
  claim job.fields().size == job.width() and job.values(job.count()) == job.values(job.width())
  claim if job.changes.size == 0 and job.count() == 0 {
    job.bytes().size == 0
  } else {
    job.bytes() == table_of(job.fields()) and job.bytes().size == job.start(job.count())
  }

  updates_each_field(job)
  adds_nothing_after(job.fields(), job.count(), job.width())
}

pub proof fn stays_within(job: Update, slot: Int) {
  require 0 <= slot <= job.count(), job.count() > 0 or job.changes.size > 0
  claim job.start(slot) <= job.bytes().size

  has_size(job)
  joined_grows(job.fields(), slot, job.count())
}

pub proof fn adds_slot(job: Update, slot: Int) {
  require 0 <= slot < job.width()
  claim joined(job.fields(), slot + 1) == joined(job.fields(), slot) + job.value(slot)
  claim job.used(slot + 1) == if job.value(slot).size > 0 { slot + 1 } else { job.used(slot) }

  updates_each_field(job)
}

// Whether the slots from `first` up to `end` all come from this input.
pub spec fn Update.takes(self, source: [u8], first: Int, end: Int) -> Bool {
  is_source(source)
    and 0 <= first <= end <= @width()
    and every slot in first..end { @value(slot) == field(source, slot) }
}

pub proof fn picks_source(job: Update, kept: Kept, first: Int, end: Int) {
  require is_source(job.stored), is_source(job.changes), 0 <= first <= end <= job.width()
  require every slot in first..end { kept_of(job.runs, slot) == kept }
  claim if kept is :nothing { job.takes(job.stored, first, end) }
  claim if kept is :everything { job.takes(job.changes, first, end) }
}

pub proof fn adds_block(job: Update, source: [u8], first: Int, end: Int) {
  require job.takes(source, first, end)
  decreases end

  spec from = boundary(source, first)
  claim from <= boundary(source, end)
    and joined(job.fields(), end)
      == joined(job.fields(), first) + source[from..boundary(source, end)]
  claim every slot in first..end + 1 {
    job.values(slot) == job.values(first) + boundary(source, slot) - from
  }

  if first < end {
    adds_block(job, source, first, end - 1)
    adds_slot(job, end - 1)
  }
}

// Whether the first `done` offsets and values of the result are in `output`.
pub spec fn Update.is_written(self, output: [u8], done: Int) -> Bool {
  opaque

  is_laid_out(output, @fields(), done)
}

// Whether the first `done` slots are written, and the buffer is as it was from `size` on.
pub spec fn Update.is_under_way(self, before: [u8], output: [u8], done: Int, size: Int) -> Bool {
  @is_written(output, done)
    and size == @start(done)
    and size <= @bytes().size <= output.size <= max_size
    and agree_in(before, output, size, output.size)
}

pub proof fn writes_tag(job: Update, output: [u8]) {
  require job.start(0) <= output.size, output[0] == 0
  claim job.is_written(output, 0)

  updates_each_field(job)
}

// The offsets and values of the slots from `first` up to `end` have been added.
pub proof fn writes_slots(
  job: Update,
  before: [u8],
  after: [u8],
  first: Int,
  end: Int,
  values: [u8],
) {
  require 0 <= first <= end <= job.count(), job.is_written(before, first)
  require agree_in(before, after, 0, 1 + 4 * first),
    agree_in(before, after, 5 + 4 * job.count(), job.start(first))
  require every slot in first..end { stored_offset(after, slot) == job.start(slot) }
  require joined(job.fields(), end) == joined(job.fields(), first) + values,
    appears_at(after, values, job.start(first))
  claim job.is_written(after, end)

  updates_each_field(job)
}

pub proof fn writes_last_offset(job: Update, before: [u8], after: [u8], size: Int) {
  require job.is_written(before, job.count()), size == job.start(job.count()), size <= after.size
  require job.count() > 0 or job.changes.size > 0
  require agree_outside(before, after, 1 + 4 * job.count(), 5 + 4 * job.count())
  require stored_offset(after, job.count()) == size
  claim after[..size] == job.bytes()

  has_size(job)
  finished_is_table_of(after[..size], job.fields())
}
