test "a path that can't be parsed is refused" {
  path = each(
    "",
    "-",
    "--name",
    ".name",
    "name.",
    "host..name",
    "na*",
    "***",
    " name",
    "rooms.-1",
    "rooms.+1",
    "rooms.4294967296",
    "rooms.99999999999999999999",
  )
  expect parse(path) fails :malformed(given) and given == path
}
