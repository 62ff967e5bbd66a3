fn table_bytes(offsets: [u32], values: Str) -> List<u8> {
  var bytes: List<u8> = [0]
  for offset in offsets { bytes.put_le32(offset) }
  bytes + values.bytes
}

fn open(bytes: [u8]) -> Table { Table.open(Encoded { bytes, at: 100 }) }

test "a table gives each slot's bytes, and where they are" {
  bytes = table_bytes([17, 19, 19, 22], "abcde")
  opened = open(bytes)
  expect opened.slot_count == 3
  expect opened.get(0) == Encoded { bytes: "ab".bytes, at: 117 }
  expect opened.get(1) is none
  expect opened.get(2) == Encoded { bytes: "cde".bytes, at: 119 }
  expect opened.get(3) is none
  expect opened.block(0, 3) == "abcde".bytes
}

test "a table can have no slots" { expect open([0, 5, 0, 0, 0]).slot_count == 0 }

test "only a table can be opened" {
  expect open([]) fails Damaged { at: 100, damage: :wrong_type }
  expect open([4, 5, 0, 0, 0]) fails Damaged { at: 100, damage: :wrong_type }
}

test "offsets have to cover the table exactly" {
  bytes = each(
    table_bytes([], "ab"),                   // There's no room for an offset.
    table_bytes([1], ""),                    // The header is too small to hold its first offset.
    table_bytes([13, 13], ""),               // The header is larger than the table.
    table_bytes([10, 11], "ab"),             // There's a gap after the header.
    table_bytes([9, 10], "ab"),              // There's a byte after the last slot.
    table_bytes([9, 12], "ab"),              // The last slot is cut short.
    table_bytes([17, 20, 18, 22], "abcde"),  // The first and last slots overlap.
    table_bytes([13, 15, 15], "ab"),         // The last slot is empty.
  )

  expect open(bytes) fails Damaged { at: 100, damage: :bad_offsets }
}
