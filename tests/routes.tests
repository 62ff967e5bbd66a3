// The tuned code takes its own routes for short tables and for blocks of certain sizes. Random
// listings seldom sit on their edges, so these step across each one, against the plain version.

import fieldmask { Fields, Schema, Shape, Value }
import ./plain

fn expect_plain_result(fields: Fields, value: Value, paths: List<Text>) {
  schema = Schema.new(fields)
  listing = schema.encode(value)
  mask = schema.mask(paths.map(path => path[..]))
  expected = schema.encode(plain.trim(:paths(paths), :record(fields), value))
  expect mask.trim(listing) == expected
  expect mask.trimmed_size(listing) == expected.size

  var buffer = List.filled(expected.size + 40, u8(0xaa))
  expect mask.trim_into(listing, edit buffer[..expected.size - 1]) fails
  expect mask.trim_into(listing, edit buffer) == expected.size
  expect buffer == expected + List.filled(40, u8(0xaa))
}

// No byte is like its neighbors, so one that's moved to the wrong place shows.
fn counting(size: Size) -> Value { :bytes(List.filled_by(size, at => u8.wrap(at + size))) }

// Keeps some fields of a record, first as the listing itself and then as an item of a list.
fn keep_fields(sizes: [Size], kept: [Int]) {
  fields: Fields = List.filled_by(sizes.size, slot => ("f{slot}", Shape.bytes))
  record = Value.record(List.filled_by(sizes.size, slot => ("f{slot}", counting(sizes[slot]))))
  expect_plain_result(fields, record, kept.map(slot => "f{slot}"))
  expect_plain_result(
    [("items", :list(:record(fields))), ("tail", :bytes)],
    :record([("items", :list([record, none, record])), ("tail", counting(80))]),
    kept.map(slot => "items.*.f{slot}"),
  )
}

test "a block of any size is moved whole" {
  for size in 0..140 { keep_fields([3, size, 70], [1]) }
}

test "a block can start and end at any slot, in a record of any width" {
  width = each(1, 3, 4, 7, 8, 9, 16, 17)
  sizes = List.filled_by(width, slot => Size(5 + slot))
  for end in 1..=min(width, 9) {
    for start in 0..end {
      keep_fields(sizes, List.filled_by(end - start, index => start + index))
    }
  }
}

test "a field that's kept after a block isn't lost, however far after it is" {
  later = each(2, 7, 8, 15, 16, 31, 32, 33, 254, 255, 256)
  keep_fields(List.filled(later + each(1, 2), Size(4)), [0, later])
}
