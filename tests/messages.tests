import fieldmask {
  BadPath, BadSchema, BadValue, CannotRemoveItem, Damaged, DamagedInput, ResultTooLarge, TooLarge,
}

test "a failure's message names what's at fault" {
  expect "{BadPath.matches_nothing("-host.nmae")}" == `"-host.nmae" matches no field in the schema`
  expect "{TooLarge {}}" == "the mask is too large"
  expect "{BadSchema.repeated_name("id")}" == "a record has two fields named id"
  expect "{BadValue.unknown_field("rooms.0.nmae")}" == "rooms.0.nmae isn't in the schema"
  expect "{BadValue.wrong_type("")}" == "a listing has to be a record"
  expect "{Damaged { at: 42, damage: :bad_offsets }}"
    == "the value at byte 42 of the listing has offsets that don't fit its contents"
}

test "an update's failure says which input is at fault" {
  damaged = Damaged { at: 42, damage: :wrong_type }
  expect "{DamagedInput.changes(damaged)}" == "the changes are damaged: {damaged}"
  expect "{DamagedInput.stored(damaged)}" == "the stored listing is damaged: {damaged}"
  expect "{CannotRemoveItem {}}" == "the changes lack a list item that holds an excluded field"
  expect "{ResultTooLarge {}}" == "the updated listing would be 4 GiB or more"
}
