# Notes

## Open questions about the spec
None.

## Rules that must always hold
1. After a trim, every field that I selected reads exactly as it did in the original, at the same path.
2. No byte of a field that I excluded, or didn't ask for, is in a trimmed listing.
3. If I get a mask, it keeps exactly what I asked for, and nothing is left out to make it fit. An exclusion beats an inclusion, in whatever order they come, and after masks are combined or intersected, or a mask's rest is taken.
4. Applying two masks in turn gives the same bytes as applying their intersection.
5. A valid listing stays valid when it's trimmed, or updated by any changes. The result has exactly the size that was calculated, and a trim is never larger than the original.
6. No damaged listing, damaged changes or bad path crashes my program, and a misspelled path is never ignored.
7. No list of paths, and no pair of masks, on any schema, can use up my program's memory or escape the limit on a mask's work. Compiling, combining, intersecting or taking a rest uses at most 100 MB beyond what it was given, or refuses the mask as too large.
8. Whether a request is refused doesn't depend on the order of its paths, on which of two masks comes first, or on the machine.
9. An update never changes, adds or removes a field that the mask excludes or doesn't keep, and no byte of such a field in the changes reaches the result. Nor does it remove a field that my schema doesn't know.
10. After an update, every field that the mask keeps whole reads exactly as it does in the changes.
11. Removing a list item never leaves behind an excluded field, unless that's inside a record or list that the mask doesn't keep at all. The update is refused instead.
12. No text, number or other single value is in both a listing's trim by a mask and its trim by the rest, and an update by the rest never changes a field that the first mask keeps whole.

## Other rules
- A field's name is ASCII letters, digits and underscores, and doesn't begin with a digit. A wildcard is a whole step of a path, so `pri*` is refused, as is a path with spaces.
- A record has fewer than 2^32 fields. `Schema.new` refuses a further one as a bad name.
- Schemas with the same fields count as the same, even if they were made separately.
- A mask that keeps nothing gives an empty listing of 5 bytes.
- `-supplier` removes the record, and `-supplier.*` leaves it empty.
- A list ends at its last item that's present, so trimming or encoding can shorten it.
- Every NaN is decoded and encoded as the same NaN. Trimming keeps its bytes.
- An excluded item of an inner list counts as an excluded field of the item around it. `CannotRemoveItem` doesn't say which item is at fault.
- If an update's stored listing has several faults, one that trimming would report comes first.
- `update_into` fails with the same `NoRoom` as `trim_into`, whose message speaks of "the trimmed listing".
- A record or list is whole if nothing that could be in it is left out, not even a later schema's field, however the mask was made.
- If a mask keeps a record only as `{}` and excludes nothing in it, the rest keeps it whole, so the rest of the rest drops it.
