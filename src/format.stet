// The record format.
//
// A value is a tag byte and then its contents. Its size comes from the table that holds it. Records
// and lists are both tables, and a listing is one record:
//
//   1 byte     the tag 0
//   4 * (n+1)  offsets from the tag, little-endian. Slot i runs from offset i to offset i + 1
//   the rest   the values of the n slots, in order, with no gaps
//
// The first offset is also the size of the header, so it gives n, and the last is the size of the
// table. An empty slot is an absent field. The last slot is never empty, which leaves each table
// with only one encoding.
//
// No offset points outside its own table, so a subtree can be moved as a block.

// The cases' positions are the tag bytes, so new ones go at the end.
pub type Tag = table | bool | int | float | text | bytes

// Offsets have 32 bits.
pub const max_size = 0xffff_ffff

// A field's position in its record, or an item's in its list.
pub type Slot = Int where 0 <= it <= max_size

// For claims, the slots that lead from a value to one inside it. Unlike a list, it has no limit on
// its length.
pub spec type Place = here | inside(Slot, Place)

pub spec fn Place.depth(self) -> Int {
  claim result >= 0

  if self is :inside(_, rest) { 1 + rest.depth() } else { 0 }
}

pub spec fn place_of(slots: [Slot]) -> Place {
  decreases slots.size

  if slots.size == 0 { :here } else { :inside(slots[0], place_of(slots[1..])) }
}

// The place that's reached by going on from this one.
pub spec fn Place.then(self, further: Place) -> Place {
  if self is :inside(slot, rest) { :inside(slot, rest.then(further)) } else { further }
}

pub proof fn stays(place: Place) {
  decreases place.depth()
  claim place.then(:here) == place

  if place is :inside(_, rest) { stays(rest) }
}

pub proof fn goes_into(slots: [Slot], slot: Slot) {
  decreases slots.size
  claim every rest: Place {
    place_of(slots + [slot]).then(rest) == place_of(slots).then(:inside(slot, rest))
  }

  if slots.size > 0 { goes_into(slots[1..], slot) }
}

pub type Damage = wrong_type | bad_offsets | bad_contents | unknown_field

// `at` is where the faulty value starts in the listing.
pub data Damaged { at: Size, damage: Damage }

Damaged is Shown {
  fn text(self) -> Text {
    what = match @damage {
      :wrong_type => "has the wrong type"
      :bad_offsets => "has offsets that don't fit its contents"
      :bad_contents => "has contents that its type doesn't allow"
      :unknown_field => "has a field that isn't in the schema"
    }

    "the value at byte {@at} of the listing {what}"
  }
}

// The result of a trim or an update is larger than the caller's buffer.
pub data NoRoom {}

NoRoom is Shown {
  fn text(self) -> Text { "the trimmed listing doesn't fit in the buffer" }
}

// The bytes of one value, and where they are in the listing. They're empty if it's absent.
pub data Encoded { bytes: [u8], at: Size = 0 } where at + bytes.size <= 1 << 56

pub fn Encoded.has_tag(self, tag: Tag) -> Bool { @bytes.size > 0 and @bytes[0] == Int(tag) }

pub fn Encoded.damaged(self, damage: Damage) -> Damaged { Damaged { at: @at, damage } }

// Where a table keeps the offset of a slot.
pub fn offset_position(slot: Slot) -> Size { 1 + 4 * slot }

// The size of a table's tag and offsets.
pub fn header_size(slot_count: Slot) -> Size { offset_position(slot_count) + 4 }

// The format again, as claims see it.

pub spec fn stored_offset(table: [u8], slot: Int) -> Int {
  claim 0 <= result <= max_size

  at = 1 + 4 * slot
  if not (0 <= at <= table.size - 4) { return 0 }
  Int(table[at])
    + (Int(table[at + 1]) << 8)
    + (Int(table[at + 2]) << 16)
    + (Int(table[at + 3]) << 24)
}

pub spec fn count_slots(table: [u8]) -> Int { (stored_offset(table, 0) - 5) / 4 }

pub spec fn offsets_rise(table: [u8], last: Int) -> Bool {
  every j in 0..last + 1 {
    every i in 0..j + 1 { stored_offset(table, i) <= stored_offset(table, j) }
  }
}

// Whether a value's tag and offsets are those of a table. This says nothing of the values in it.
pub spec fn is_table(value: [u8]) -> Bool {
  count = count_slots(value)
  5 <= stored_offset(value, 0) <= value.size
    and value[0] == 0
    and stored_offset(value, 0) == 5 + 4 * count
    and stored_offset(value, count) == value.size
    and (count == 0 or stored_offset(value, count - 1) < value.size)
    and offsets_rise(value, count)
}

// The bytes of the value in a slot, which are empty if it's absent.
pub spec fn field(table: [u8], slot: Int) -> [u8] {
  claim result.size == 0 or result.size < table.size

  if not (is_table(table) and 0 <= slot < count_slots(table)) { return [] }
  table[stored_offset(table, slot)..stored_offset(table, slot + 1)]
}

pub spec fn value_at(value: [u8], place: Place) -> [u8] {
  if place is :inside(slot, rest) { value_at(field(value, slot), rest) } else { value }
}

// Whether each value on the way to a place is a table, as far as they're present.
pub spec fn is_way_open(value: [u8], place: Place) -> Bool {
  :inside(slot, rest) = place else return true
  is_table(value) and (field(value, slot).size == 0 or is_way_open(field(value, slot), rest))
}

// A table whose own offsets have been checked. The values in it haven't been.
pub type Table { pub readonly encoded: Encoded, pub readonly slot_count: Slot }
  claim is_table(@encoded.bytes) and @slot_count == count_slots(@encoded.bytes)

pub fn Table.open(encoded: Encoded) -> Table fails Damaged {
  claim succeeds == is_table(encoded.bytes)
  claim if succeeds { result.encoded == encoded }

  if not encoded.has_tag(:table) { fail encoded.damaged(:wrong_type) }

  bytes = encoded.bytes
  first = Int(bytes.le32(offset_position(0)) else fail encoded.damaged(:bad_offsets))
  if first < header_size(0) or first > bytes.size or first % 4 != 1 {
    fail encoded.damaged(:bad_offsets)
  }

  // Every offset is tested, even if only one slot is wanted. If two slots could overlap, a field
  // that's kept could hold the bytes of one that's excluded.
  slot_count = (first - header_size(0)) / 4
  var start = 0, end = first
  for slot in 0..slot_count {
    invariant start == if slot == 0 { 0 } else { stored_offset(bytes, slot - 1) }

    start = end
    end = Int(bytes.load_le32(offset_position(slot + 1)))
    if end < start { fail encoded.damaged(:bad_offsets) }
  }

  if end != bytes.size or start == end { fail encoded.damaged(:bad_offsets) }
  Table { encoded, slot_count }
}

pub fn Table.offset(self, slot: Slot) -> u32 {
  proved require slot <= @slot_count
  claim result == stored_offset(@encoded.bytes, slot)

  @encoded.bytes.load_le32(offset_position(slot))
}

// The values of the slots from `start` up to `end`, as one block.
pub fn Table.block(self, start: Slot, end: Slot) -> [u8] {
  proved require start <= end <= @slot_count

  @encoded.bytes[@offset(start)..@offset(end)]
}

// Returns none if the slot is empty, or past the end.
pub fn Table.get(self, slot: Size) -> Encoded? {
  claim if result is some(found) { found.bytes == field(@encoded.bytes, slot) }
  claim (result is none) == (field(@encoded.bytes, slot).size == 0)

  if slot >= @slot_count { return none }
  bytes = @block(slot, slot + 1)
  if bytes.is_empty() { return none }
  Encoded { bytes, at: @encoded.at + @offset(slot) }
}

// The value that these slots lead to, or none if it's absent.
pub fn find(listing: [u8], slots: [Slot]) -> Encoded? fails Damaged {
  proved require slots.size > 0
  claim succeeds == is_way_open(listing, place_of(slots))
  claim if succeeds {
    if result is some(found) {
      found.bytes == value_at(listing, place_of(slots)) and found.bytes.size > 0
    } else {
      value_at(listing, place_of(slots)).size == 0
    }
  }

  var encoded = Encoded { bytes: listing }
  for index, slot in slots {
    invariant value_at(listing, place_of(slots))
      == value_at(encoded.bytes, place_of(slots[index..]))
    invariant is_way_open(listing, place_of(slots))
      == is_way_open(encoded.bytes, place_of(slots[index..]))

    proof holds_nothing(field(encoded.bytes, slot), place_of(slots[index + 1..]))
    encoded = try Table.open(encoded).get(slot)
  }

  encoded
}

pub proof fn holds_nothing(value: [u8], place: Place) {
  decreases place.depth()
  claim value.size > 0 or value_at(value, place).size == 0

  if place is :inside(slot, rest) { holds_nothing(field(value, slot), rest) }
}
