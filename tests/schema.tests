import fieldmask { Damaged, Schema, Shape, Value }
import ../src/hotel
import ./limits/requests { numbered_fields }

fn schema() -> Schema {
  Schema.new([
    ("id", :int),
    ("name", :text),
    ("open", :bool),
    ("scores", :list(:float)),
    ("logo", :bytes),
  ])
}

test "the format, worked by hand" {
  encoded = schema().encode(:record([
    ("scores", :list([none, :float(1.0)])),
    ("id", :int(-2)),
    ("open", :bool(true)),
  ]))

  expect encoded == concat([
    [0, 21, 0, 0, 0, 30, 0, 0, 0, 30, 0, 0, 0, 32, 0, 0, 0, 54, 0, 0, 0],
    [2, 0xfe, 0xff, 0xff, 0xff, 0xff, 0xff, 0xff, 0xff],
    [1, 1],
    [0, 13, 0, 0, 0, 13, 0, 0, 0, 22, 0, 0, 0],
    [3, 0, 0, 0, 0, 0, 0, 0xf0, 0x3f],
  ])
}

test "an empty text isn't an absent one" {
  expect schema().encode(:record([])) == [0, 5, 0, 0, 0]
  expect schema().encode(:record([("name", :text(""))]))
    == [0, 13, 0, 0, 0, 13, 0, 0, 0, 14, 0, 0, 0, 4]
}

test "absent items at the end of a list aren't stored" {
  expect schema().encode(:record([("scores", :list([:float(1.0), none]))]))
    == schema().encode(:record([("scores", :list([:float(1.0)]))]))
}

test "a value that doesn't fit the schema is refused" {
  expect schema().encode(:int(1)) fails :wrong_type("")
  expect schema().encode(:record([("scores", :list([none, :int(1)]))])) fails :wrong_type(
    "scores.1"
  )
  expect schema().encode(:record([("nmae", :text("a"))])) fails :unknown_field("nmae")
  expect schema().encode(:record([("id", :int(1)), ("id", :int(2))])) fails :repeated_field("id")
}

test "a wide record has the same bytes in any order, and its faults are named" {
  wide =
    Schema.new([("id", :int), ("amenities", :record(numbered_fields("has_", 4, 2_000, :bool)))])
  all = List.filled_by(2_000, number => ("has_{number.zero_pad(4)}", Value.bool(number % 3 == 0)))
  flags = each(all, all[1_999..] + all[..1_999], all.reversed())
  encoded = wide.encode(:record([("id", :int(7)), ("amenities", :record(flags))]))
  expect encoded.size == 12_027
  expect wide.decode(encoded) == :record([("id", :int(7)), ("amenities", :record(all))])

  (twice, unknown) = (flags + [all[5]], flags + [("has_2000", Value.bool(true))])
  expect wide.encode(:record([("amenities", :record(twice))])) fails :repeated_field(
    "amenities.has_0005"
  )
  expect wide.encode(:record([("amenities", :record(unknown))])) fails :unknown_field(
    "amenities.has_2000"
  )
}

test "an unknown or repeated field is reported before a wrong type, whichever is given first" {
  twenty = Schema.new(List.filled_by(20, slot => ("f{slot}", Shape.int)))
  count = each(3, 20)
  var given = List.filled_by(count, slot => ("f{slot}", Value.int(slot))).reversed()
  (given[0].1, given[count - 1].1) = (:bool(true), :bool(true))
  expect twenty.encode(:record(given)) fails :wrong_type("f0")

  repeated = ("f1", Value.int(1))
  unknown = ("f20", Value.int(20))
  expect twenty.encode(:record(given + [repeated, unknown])) fails :repeated_field("f1")
  expect twenty.encode(:record(given + [unknown, repeated])) fails :unknown_field("f20")
}

test "a schema's fields need names that a path can tell apart" {
  name = each("", "*", "a.b", "-a", "2nd", "a b")
  expect Schema.new([("a", :list(:record([(name, :int)])))]) fails :bad_name(_)
  expect Schema.new([("a", :int), ("a", :text)]) fails :repeated_name("a")
}

fn sample() -> Value {
  :record([
    ("id", :int(-2)),
    ("name", :text("Café")),
    ("open", :bool(false)),
    ("scores", :list([none, :float(4.5)])),
    ("logo", :bytes([0xff, 0])),
  ])
}

test "a value prints for people to read" {
  expect "{sample()}" == `{id: -2, name: "Café", open: false, scores: [_, 4.5], logo: <2 bytes>}`
}

test "decoding undoes encoding" (
  id: Int,
  name: Text,
  open: Bool,
  scores: List<F64>,
  logo: List<u8>,
) {
  listing = Value.record([
    ("id", :int(id)),
    ("name", :text(name)),
    ("open", :bool(open)),
    ("scores", :list(scores.map(score => some(Value.float(score))))),
    ("logo", :bytes(logo)),
  ])

  encoded = schema().encode(listing)
  expect schema().check(encoded) succeeds
  expect "{schema().decode(encoded)}" == "{listing}"
  expect schema().encode(schema().decode(encoded)) == encoded
}

test "a listing that's cut short anywhere, or has bytes after it, is refused" {
  encoded = schema().encode(sample())
  for size in 0..encoded.size {
    expect schema().check(encoded[..size]) fails Damaged { at: 0, .. }
  }

  expect schema().check(encoded + [0]) fails Damaged { at: 0, damage: :bad_offsets }
}

fn sample_with_byte(at: Size, byte: u8) -> List<u8> {
  var encoded = schema().encode(sample())
  encoded[at] = byte
  encoded
}

test "a failure says which value is damaged, and how" {
  // The id is at byte 25, the name at 34, the flag at 40 and the list at 42.
  expect schema().check(sample_with_byte(25, 3)) fails Damaged { at: 25, damage: :wrong_type }
  expect schema().check(sample_with_byte(35, 0xff)) fails Damaged { at: 34, damage: :bad_contents }
  expect schema().check(sample_with_byte(41, 2)) fails Damaged { at: 40, damage: :bad_contents }
  expect schema().check(sample_with_byte(47, 0)) fails Damaged { at: 42, damage: :bad_offsets }
  expect schema().check(sample_with_byte(5, 33)) fails Damaged { at: 25, damage: :bad_contents }
  expect Schema.new([("id", :int)]).check(schema().encode(sample())) fails Damaged {
    at: 0,
    damage: :unknown_field,
  }
}

test "check and decode accept the same listings, and each has only one encoding" {
  for at in 0..schema().encode(sample()).size {
    for byte in [u8(0), 1, 2, 5, 13, 34, 42, 0xff] {
      changed = sample_with_byte(at, byte)
      decoded = schema().decode(changed) catch Damaged(refusal) {
        expect schema().check(changed) fails Damaged(same) and same == refusal
        continue
      }

      expect schema().check(changed) succeeds
      expect schema().encode(decoded) == changed
    }
  }
}

fn reviews_with(names: Str) -> Schema {
  review = Shape.record(names.words().map(name => (Text(name), Shape.text)))
  Schema.new([("reviews", :list(review))])
}

// A listing from before `title` was added, as a schema that has it shows it to the public.
fn old_listing_in(later: Schema) -> Text {
  review = Value.record([("text", :text("Nice")), ("email", :text("ann@x"))])
  stored = reviews_with("author text email").encode(:record([("reviews", :list([review]))]))
  later.check(stored)
  "{later.decode(later.mask(["*", "-**.email"]).trim(stored))}"
}

test "a field can be added at the end of a record, and anywhere else leaks as the README warns" {
  expect old_listing_in(reviews_with("author text email title")) == `{reviews: [{text: "Nice"}]}`
  expect old_listing_in(reviews_with("author title text email"))
    == `{reviews: [{title: "Nice", text: "ann@x"}]}`
}

// The names and types in a shape, each after the slots that lead to it.
fn layout(shape: Shape, slots: Str = "") -> List<Text> {
  match shape {
    :record(fields) => List
      .filled_by(fields.size, slot => { layout(fields[slot].1, "{slots}{slot}:{fields[slot].0} ") })
      .flat_map(lines => lines)
    :list(item) => layout(item, "{slots}* ")
    else => ["{slots}{shape}"]
  }
}

// Stored listings rely on each of these. Add a line for a new field, and change none.
const hotel_layout = """
  0:id int
  1:price 0:amount int
  1:price 1:currency text
  2:position 0:latitude float
  2:position 1:longitude float
  3:name text
  4:stars int
  5:address 0:street text
  5:address 1:city text
  5:address 2:postcode text
  5:address 3:country text
  6:description text
  7:amenities * text
  8:photos * 0:url text
  8:photos * 1:caption text
  8:photos * 2:width int
  8:photos * 3:height int
  8:photos * 4:preview bytes
  9:rooms * 0:name text
  9:rooms * 1:sleeps int
  9:rooms * 2:description text
  9:rooms * 3:photos * 0:url text
  9:rooms * 3:photos * 1:caption text
  9:rooms * 3:photos * 2:width int
  9:rooms * 3:photos * 3:height int
  9:rooms * 3:photos * 4:preview bytes
  9:rooms * 4:rates * 0:name text
  9:rooms * 4:rates * 1:price 0:amount int
  9:rooms * 4:rates * 1:price 1:currency text
  9:rooms * 4:rates * 2:refundable bool
  9:rooms * 4:rates * 3:supplier_cost 0:amount int
  9:rooms * 4:rates * 3:supplier_cost 1:currency text
  10:reviews * 0:author text
  10:reviews * 1:score int
  10:reviews * 2:text text
  10:reviews * 3:email text
  11:supplier 0:name text
  11:supplier 1:email text
  11:supplier 2:commission float
  """

test "no field of the hotel schema has been removed, moved or given another type" {
  expect layout(:record(hotel.fields)).join("\n") == hotel_layout
}
