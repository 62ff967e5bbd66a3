// Why writing one block gives the trimmed table.

part of block

// Whether the table keeps only the outline's block, whose last slot is present.
spec fn has_block(outline: Outline, table: [u8]) -> Bool {
  is_table(table)
    and 0 < outline.block_end <= count_slots(table) <= outline.block_limit
    and stored_offset(table, outline.block_end - 1) < stored_offset(table, outline.block_end)
}

proof fn keeps_block(outline: Outline, job: Trim) {
  require outline.describes(job.runs), has_block(outline, job.table)

  spec first = Int(outline.block_start)
  spec count = Int(outline.block_end)
  spec from = stored_offset(job.table, first)
  spec to = stored_offset(job.table, count)
  claim first < count and 5 + 4 * count <= from <= to <= job.table.size
  claim can_trim(job.runs, job.table) and job.bytes().size == 5 + 4 * count + to - from
  claim job.count() == count
    and job.has_reached(0, 5 + 4 * count)
    and job.has_reached(count, job.bytes().size)
  claim job.adds(0, count, job.table[from..to])
  claim every slot in 0..count {
    job.start(slot) == max(stored_offset(job.table, slot), from) - from + 5 + 4 * count
  }

  trim_model.begins(job, count)
  trim_model.skips(job, 0, first, 5 + 4 * count)
  trim_model.moves(job, first, count, 5 + 4 * count)

  // The table has no later slot that's kept.
  trim_model.ends(job, 5 + 4 * count + to - from)
}

proof fn writes_block(outline: Outline, job: Trim, output: [u8]) {
  spec count = Int(outline.block_end)
  spec from = stored_offset(job.table, outline.block_start)

  require outline.describes(job.runs),
    has_block(outline, job.table),
    0 < job.bytes().size <= output.size,
    output[0] == 0
  require from <= stored_offset(job.table, count) <= job.table.size
  require appears_at(output, job.table[from..stored_offset(job.table, count)], 5 + 4 * count)
  require every slot in 0..count + 1 {
    stored_offset(output, slot) == max(stored_offset(job.table, slot), from) - from + 5 + 4 * count
  }

  claim output[..job.bytes().size] == job.bytes()

  keeps_block(outline, job)
  trim_model.writes_slots(
    job,
    output,
    output,
    0,
    count,
    job.table[from..stored_offset(job.table, count)],
  )
  trim_model.writes_last_offset(job, output, output, job.bytes().size)
}
