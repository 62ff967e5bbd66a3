// Large requests, for the tests of the limit on a mask.

import fieldmask { Fields, Mask, Schema, Shape }

// The paths that put each number below `count` in place of the N.
pub fn numbered(pattern: Str, count: Size) -> List<Text> {
  List.filled_by(count, number => pattern.replace("N", "{number}"))
}

pub fn compile(schema: Schema, paths: [Text]) -> Mask { schema.mask(paths.map(path => path[..])) }

pub fn replies(depth: Size) -> Schema {
  var fields: Fields = [("text", :text)]
  for _ in 0..depth {
    fields = [("text", :text), ("replies", :list(Shape.record(fields)))]
  }

  Schema.new(fields)
}
