// Large requests, for the tests of the limit on a mask.

import fieldmask { Fields, Mask, Schema, Shape }

// The paths that put each number below `count` in place of the N.
pub fn numbered(pattern: Str, count: Size) -> List<Text> {
  List.filled_by(count, number => pattern.replace("N", "{number}"))
}

pub fn compile(schema: Schema, paths: [Text]) -> Mask { schema.mask(paths.map(path => path[..])) }

pub fn replies(depth: Size) -> Schema {
  var fields: Fields = [("text", :text)]
  for _ in 0..depth {
    fields = [("text", :text), ("replies", :list(Shape.record(fields)))]
  }

  Schema.new(fields)
}

// Fields of one shape, whose names are the prefix and then a number of `digits` digits.
pub fn numbered_fields(prefix: Str, digits: Size, count: Size, shape: Shape) -> Fields {
  List.filled_by(count, number => ("{prefix}{number.zero_pad(digits)}", shape))
}

// The records g00 to g49, each with 2,000 ints named like g00_0000.
pub fn fifty_records() -> Schema {
  Schema.new(List.filled_by(50, number => {
    name = "g{number.zero_pad(2)}"
    (name, Shape.record(numbered_fields("{name}_", 4, 2_000, :int)))
  }))
}
