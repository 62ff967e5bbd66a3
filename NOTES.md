# Notes

## Open questions about the spec
- **Should compiling a mask have a limit?** It has none, so valid paths can use up a program's memory: 17 KB of them took 1.4 GB on the hotel schema (see README.md). For now the caller has to limit them. A limit on a mask's size would make that safe by default, but `mask`, `combine` and `intersect` would then refuse some valid requests.
- **Should `-**.email` remove fields that the mask's schema doesn't know?** Here it doesn't. If a later version adds `email` to a room, an older program's `*, -**.email` passes it on, unless that program calls `check`, which refuses the listing. Dropping unknown fields would close that, but every record under a `**` exclusion would have to be opened, and couldn't move as a block.
- **Does an exclusion survive when masks are combined?** The spec says that an exclusion beats an inclusion, and doesn't say whether that holds across masks. Here it does: combining `*, -host.email` with `host` still hides the e-mail address. The other reading, "whatever either mask would keep", would let any caller undo an exclusion.
- **Which record format?** The spec names none, so the package defines its own, and has a writer and a reader for it.

## Rules that must always hold
1. Every field that I selected reads exactly as it did in the original, at the same path.
2. No byte of a field that I excluded, or didn't ask for, is in the result.
3. An exclusion beats an inclusion, in whatever order they come, and after masks are combined or intersected.
4. Applying two masks in turn gives the same bytes as applying their intersection.
5. A valid listing is trimmed to a valid listing, of exactly the size that was calculated, and never larger than the original.
6. A damaged listing or a bad path never crashes my program, and a misspelled path is never ignored.

## Other rules
- An intersection remembers both masks' exclusions, so combining it with a third mask can't undo them.
- Masks for different schemas can't be combined or intersected. Schemas with the same fields count as the same.
- A mask that keeps nothing gives an empty listing of 5 bytes.
- `-supplier` removes the record, and `-supplier.*` leaves it empty.
- A list ends at its last item that's present, so trimming or encoding can shorten it.
- A field's name is ASCII letters, digits and underscores, and doesn't begin with a digit. A wildcard is a whole step of a path, so `pri*` is refused, as is a path with spaces.
- A record has fewer than 2^32 fields. `Schema.new` refuses a further one as a bad name.
- If `trim_into` fails, the buffer may hold some of the kept fields, but nothing of the others.
- Every NaN is decoded and encoded as the same NaN. Trimming keeps its bytes.
