// What several files of tests share.

import fieldmask {
  CannotRemoveItem, Damaged, DamagedInput, Mask, NoRoom, ResultTooLarge, Schema, Value,
}
import ../demo/sample

// A mask for the hotel schema, from paths that have spaces between them.
pub fn mask(paths: Str) -> Mask { Schema.hotel().mask(paths.words().list()) }

// A hotel's listing that has just these fields.
pub fn listing(take fields: List<(Text, Value)>) -> List<u8> {
  Schema.hotel().encode(:record(fields))
}

pub fn sample_listing() -> List<u8> { Schema.hotel().encode(sample.hotel(7)) }

// A hotel's listing as text.
pub fn shown(bytes: [u8]) -> Text { "{Schema.hotel().decode(bytes)}" }

// The trim of a hotel's listing, as text.
pub fn trimmed(by: Mask, source: [u8]) -> Text { shown(by.trim(source)) }

pub type Refusal = damaged_changes(Damaged) | damaged_stored(Damaged) | cannot_remove

fn refusal_of(
  call: fn() -> Size fails DamagedInput | CannotRemoveItem | ResultTooLarge | NoRoom,
) -> Refusal? {
  _ = call() catch failure {
    return match failure {
      DamagedInput(:changes(damaged)) => :damaged_changes(damaged)
      DamagedInput(:stored(damaged)) => :damaged_stored(damaged)
      CannotRemoveItem(_) => :cannot_remove
      ResultTooLarge(_) | NoRoom(_) => none
    }
  }

  none
}

// All three calls have to fail in this way, and write nothing, whether or not there's room.
pub fn expect_refusal(by: Mask, stored: [u8], changes: [u8], expected: Refusal) {
  expect refusal_of(() => by.updated_size(stored, changes)) == expected
  expect refusal_of(() => by.update(stored, changes).size) == expected
  for room in [1, 200, 1_000, stored.size + changes.size] {
    var buffer = List.filled(room, u8(0xaa))
    expect refusal_of(() => by.update_into(stored, changes, edit buffer)) == expected
    expect buffer.all(byte => byte == 0xaa)
  }
}
