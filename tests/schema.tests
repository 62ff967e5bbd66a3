import fieldmask { Schema }

fn schema() -> Schema {
  Schema.new([
    ("id", :int),
    ("name", :text),
    ("open", :bool),
    ("scores", :list(:float)),
    ("logo", :bytes),
  ])
}

test "the format, worked by hand" {
  encoded = schema().encode(:record([
    ("scores", :list([none, :float(1.0)])),
    ("id", :int(-2)),
    ("open", :bool(true)),
  ]))

  expect encoded == concat([
    [0, 21, 0, 0, 0, 30, 0, 0, 0, 30, 0, 0, 0, 32, 0, 0, 0, 54, 0, 0, 0],
    [2, 0xfe, 0xff, 0xff, 0xff, 0xff, 0xff, 0xff, 0xff],
    [1, 1],
    [0, 13, 0, 0, 0, 13, 0, 0, 0, 22, 0, 0, 0],
    [3, 0, 0, 0, 0, 0, 0, 0xf0, 0x3f],
  ])
}

test "an empty text isn't an absent one" {
  expect schema().encode(:record([])) == [0, 5, 0, 0, 0]
  expect schema().encode(:record([("name", :text(""))]))
    == [0, 13, 0, 0, 0, 13, 0, 0, 0, 14, 0, 0, 0, 4]
}

test "absent items at the end of a list aren't stored" {
  expect schema().encode(:record([("scores", :list([:float(1.0), none]))]))
    == schema().encode(:record([("scores", :list([:float(1.0)]))]))
}

test "a value that doesn't fit the schema is refused" {
  expect schema().encode(:int(1)) fails :wrong_type("")
  expect schema().encode(:record([("scores", :list([none, :int(1)]))])) fails :wrong_type(
    "scores.1"
  )
  expect schema().encode(:record([("nmae", :text("a"))])) fails :unknown_field("nmae")
  expect schema().encode(:record([("id", :int(1)), ("id", :int(2))])) fails :repeated_field("id")
}

test "a schema's fields need names that a path can tell apart" {
  name = each("", "*", "a.b", "-a", "2nd", "a b")
  expect Schema.new([("a", :list(:record([(name, :int)])))]) fails :bad_name(_)
  expect Schema.new([("a", :int), ("a", :text)]) fails :repeated_name("a")
}
