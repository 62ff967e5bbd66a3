import ./path { parse }

fn hotel() -> Shape {
  room = Shape.record([("beds", :int), ("name", :text)])
  :record([("name", :text), ("rooms", :list(room)), ("host", :record([("name", :text)]))])
}

// Prints runs as their slots, with the inner runs of those that aren't whole.
fn outline(runs: [Run]) -> Text {
  var parts = List<Text>(), rest = runs
  while rest is [run, ..] {
    end = if run.end == run.start + 1 {
      ""
    } else if run.end == no_end {
      ".."
    } else {
      "..{run.end}"
    }

    inner = if run.is_whole { "" } else { "({outline(inner_runs(rest))})" }
    parts.push("{run.start}{end}{inner}")
    rest = later_runs(rest)
  }

  parts.join(" ")
}

fn selected(text: Str) -> Text {
  var budget = Budget {}
  select(hotel(), parse(text), edit budget).map(found => outline(found.runs)) else "no match"
}

test selected {
  "name"             => "0"
  "host.name"        => "2(0)"
  "rooms.*.name"     => "1(0..(1))"
  "rooms.7.beds"     => "1(7(0))"
  "rooms.4294967295" => "1(4294967295)"
  "*"                => "0.."
  "*.name"           => "2(0)"
  "**"               => "0.."
  "host.**"          => "2"
  "host.*"           => "2"
  "**.name"          => "0 1(0..(1)) 2(0)"
  "**.**.name"       => "0 1(0..(1)) 2(0)"
  "**.*.name"        => "1(0..(1)) 2(0)"
  "**.0"             => "1(0)"
  "-rooms"           => "0 2.."
  "-rooms.*"         => "0 1() 2.."
  "-rooms.7.beds"    => "0 1(0..7 7(1..) 8..) 2.."
  "-**.name"         => "1(0..(0 2..)) 2(1..) 3.."
  "-**"              => ""
}

test "a path that matches nothing is refused" {
  path = each("nmae", "-host.nmae", "rooms.name", "name.*", "host.0", "*.beds", "**.nmae", "0")
  expect selected(path) == "no match"
}

test "a very long path is no trouble" {
  expect selected("**.".repeat(10_000) + "beds") == "1(0..(0))"
  expect selected("**.*.".repeat(10_000) + "beds") == "no match"
}

fn of(text: Str) -> Selection {
  var budget = Budget {}
  select(hotel(), parse(text), edit budget) else panic("it matches")
}

test "neighbors that are wholly selected move together" {
  var parts = [4, 1, 0, 2].map(position => of("rooms.{position}")), budget = Budget {}
  expect outline(merge_all(:union, edit parts, edit budget).runs) == "1(0..3 4)"
}

test "a position doesn't split a list in which it makes no difference" {
  room = Shape.record([("rates", :list(:record([("price", :int)])))])
  var budget = Budget {}
  found = select(:record([("rooms", :list(room))]), parse("**.7.price"), edit budget)
  expect found.map(selection => outline(selection.runs)) == "0(0..(0(7(0))))"
}

test "a named slot in a union also gets what the wildcard selects" {
  var budget = Budget {}
  expect outline(union(of("rooms.2.beds"), of("rooms.*.name"), edit budget).runs)
    == "1(0..2(1) 2(0..2) 3..(1))"
}

test "an intersection keeps a table that both sides go into" {
  var budget = Budget {}
  expect outline(intersection(of("rooms.2.beds"), of("rooms.*.name"), edit budget).runs) == "1(2())"
}

type Choice = Int where 0 <= it < 9
type Choices = List<Choice> where it.size <= 8
type Few = Int where 0 <= it <= 60

fn sample(choices: Choices) -> Selection {
  paths =
    "name rooms.1 rooms.2.beds rooms.4.name rooms.*.name rooms.*.beds host.name -**.name *".words()
      .list()
  var parts = choices.map(choice => of(paths[choice])), budget = Budget {}
  merge_all(:union, edit parts, edit budget)
}

// The runs of a merge and what it leaves of the budget, or none if it's too large.
fn merged(a: Selection, b: Selection, is_union: Bool, given: Budget) -> (List<Run>, Budget)? {
  var budget = given
  found = (if is_union {
    union(a, b, edit budget)
  } else {
    intersection(a, b, edit budget)
  }) catch _ {
    return none
  }

  (found.runs, budget)
}

test "a merge has the same outcome and cost whichever selection comes first" (
  first: Choices,
  second: Choices,
  is_union: Bool,
  room: Few,
  steps: Few,
) {
  (a, b, budget) = (sample(first), sample(second), Budget { room, steps })
  expect merged(a, b, is_union, budget) == merged(b, a, is_union, budget)
}

test "only a table that loses something is opened" {
  var budget = Budget {}
  expect outline(union(of("-rooms.2.beds"), of("rooms.*.beds"), edit budget).runs) == "0.."
}
