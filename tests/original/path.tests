fn hotel() -> Shape {
  room = Shape.record([("beds", :int), ("name", :text)])
  :record([("name", :text), ("rooms", :list(room)), ("host", :record([("name", :text)]))])
}

// Prints a selection as its slots. `_` is the slots that aren't named, and `+` is a whole subtree.
fn outline(selection: Selection) -> Text {
  match selection {
    :nothing => "none"
    :everything => "+"
    :part(named, others) => {
      var slots = named.map((slot, inner) => "{slot}{outline(inner)}")
      if others is not :nothing { slots.push("_{outline(others)}") }
      "({slots.join(" ")})"
    }
  }
}

fn matched(path: Str) -> Text { outline(resolve(hotel(), path).selection) }

test matched {
  "name"             => "(0+)"
  "host.name"        => "(2(0+))"
  "rooms.*.name"     => "(1(_(1+)))"
  "rooms.7.beds"     => "(1(7(0+)))"
  "rooms.4294967295" => "(1(4294967295+))"
  "*"                => "(0+ 1+ 2+ _+)"
  "*.name"           => "(2(0+))"
  "**"               => "+"
  "host.**"          => "(2+)"
  "**.name"          => "(0+ 1(_(1+)) 2(0+))"
  "**.**.name"       => "(0+ 1(_(1+)) 2(0+))"
  "**.*.name"        => "(1(_(1+)) 2(0+))"
  "**.0"             => "(1(0+))"
}

test "a minus sign makes a path an exclusion" {
  expect resolve(hotel(), "-host.name").is_exclusion and matched("-host.name") == "(2(0+))"
  expect not resolve(hotel(), "host.name").is_exclusion
}

test "a path that can't be parsed is refused" {
  path = each(
    "",
    "-",
    "--name",
    ".name",
    "name.",
    "host..name",
    "na*",
    "***",
    " name",
    "rooms.-1",
    "rooms.+1",
    "rooms.4294967296",
    "rooms.99999999999999999999",
  )
  expect resolve(hotel(), path) fails :malformed(given) and given == path
}

test "a path that matches nothing is refused" {
  path = each("nmae", "-host.nmae", "rooms.name", "name.*", "host.0", "*.beds", "**.nmae", "0")
  expect resolve(hotel(), path) fails :matches_nothing(given) and given == path
}

test "a very long path is no trouble" {
  expect matched("**.".repeat(10_000) + "beds") == "(1(_(0+)))"
  expect matched("**.*.".repeat(10_000) + "beds") fails :matches_nothing(_)
}
