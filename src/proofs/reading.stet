// Why the same bytes always decode to the same value.

part of reader

pub proof fn reads_one_way(shape: Shape, bytes: [u8], a: Value, b: Value) {
  require reads_as(shape, bytes, a), reads_as(shape, bytes, b)
  decreases (bytes.size, 1, 0)
  claim identical(a, b)

  if shape is :record(fields) and a is :record(in_a) and b is :record(in_b) {
    fields_read_one_way(fields, bytes, count_slots(bytes), in_a, in_b)
  } else if shape is :list(item) and a is :list(in_a) and b is :list(in_b) {
    prove every slot in 0..in_a.size { identical(in_a[slot], in_b[slot]) } by {
      if in_a[slot] is some(x) and in_b[slot] is some(y) {
        reads_one_way(item, field(bytes, slot), x, y)
      }
    }
  }
}

proof fn fields_read_one_way(
  fields: Fields,
  table: [u8],
  end: Int,
  a: [(Text, Value)],
  b: [(Text, Value)],
) {
  require fields_read_as(fields, table, end, a), fields_read_as(fields, table, end, b)
  decreases (table.size, 0, max(end, 0))
  claim identical(a, b)

  if end == 0 { return }
  if field(table, end - 1).size == 0 {
    fields_read_one_way(fields, table, end - 1, a, b)
  } else {
    reads_one_way(fields[end - 1].1, field(table, end - 1), a[a.size - 1].1, b[b.size - 1].1)
    fields_read_one_way(fields, table, end - 1, a[..a.size - 1], b[..b.size - 1])
  }
}
