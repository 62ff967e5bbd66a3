import fieldmask { BadPath, BadSchema, BadValue, Damaged, TooLarge }

test "a failure's message names what's at fault" {
  expect "{BadPath.matches_nothing("-host.nmae")}" == `"-host.nmae" matches no field in the schema`
  expect "{TooLarge {}}" == "the mask is too large"
  expect "{BadSchema.repeated_name("id")}" == "a record has two fields named id"
  expect "{BadValue.unknown_field("rooms.0.nmae")}" == "rooms.0.nmae isn't in the schema"
  expect "{BadValue.wrong_type("")}" == "a listing has to be a record"
  expect "{Damaged { at: 42, damage: :bad_offsets }}"
    == "the value at byte 42 of the listing has offsets that don't fit its contents"
}
