# Notes

## Open questions about the spec
None.

## Rules that must always hold
1. After a trim, every field that I selected reads exactly as it did in the original, at the same path.
2. No byte of a field that I excluded, or didn't ask for, is in a trimmed listing.
3. An exclusion beats an inclusion, in whatever order they come, and after masks are combined or intersected, or a mask's rest is taken.
4. Applying two masks in turn gives the same bytes as applying their intersection.
5. A valid listing is trimmed to a valid listing, of exactly the size that was calculated, and never larger than the original.
6. A damaged listing or a bad path never crashes my program, and a misspelled path is never ignored.
7. No list of paths, and no pair of masks, can use up my program's memory. Compiling, combining, intersecting or taking a rest uses at most 100 MB beyond what it was given, or refuses the mask as too large.
8. If I get a mask, it keeps exactly what I asked for, and obeys every exclusion. Nothing is left out to make it fit.
9. Whether a request is refused doesn't depend on the order of its paths, on which of two masks comes first, or on the machine.
10. An update never changes, adds or removes a field that the mask excludes or doesn't keep, and no byte of such a field in the changes reaches the result.
11. After an update, every field that the mask keeps whole reads exactly as it does in the changes.
12. No changes, however damaged, crash my program or turn a valid listing into an invalid one, and an updated listing has exactly the size that was calculated.
13. No text, number or other single value is in both a listing's trim by a mask and its trim by the rest.
14. An update by the rest never changes a field that the first mask keeps whole.
15. Removing a list item never leaves behind an excluded field, unless that's inside a record or list that the mask doesn't keep at all. The update is refused instead.
16. An update never removes a field that my schema doesn't know.
17. No list of paths, on any schema, escapes the limit on a mask's work.

## Other rules
- An exclusion survives when masks are combined: `*, -supplier.email` combined with `supplier` still hides the e-mail address.
- The record format is the package's own.
- A schema may only gain fields at the end of a record. Nothing can enforce that, so README.md has to say it where it explains schemas, with what happens otherwise.
- A mask's promises cover the fields that its schema knows. A later schema's field may pass through inside a block, and `check` refuses such a listing. README.md has to say so.
- Too much work counts as too large, even if the mask would be small. So on a very deep schema, a misspelled path such as `**.1.txet` may be refused as too large, and not as a bad path. So is a malformed path of over 100,000 bytes.
- An intersection remembers both masks' exclusions, so combining it with a third mask can't undo them.
- Masks for different schemas can't be combined or intersected, and are refused for that however large they are. Schemas with the same fields count as the same.
- A mask that keeps nothing gives an empty listing of 5 bytes.
- `-supplier` removes the record, and `-supplier.*` leaves it empty.
- A list ends at its last item that's present, so trimming or encoding can shorten it.
- A field's name is ASCII letters, digits and underscores, and doesn't begin with a digit. A wildcard is a whole step of a path, so `pri*` is refused, as is a path with spaces.
- A record has fewer than 2^32 fields. `Schema.new` refuses a further one as a bad name.
- If `trim_into` fails, the buffer may hold some of the kept fields, but nothing of the others.
- Every NaN is decoded and encoded as the same NaN. Trimming keeps its bytes.
- In an update, a field that trimming would keep is taken from the changes, or removed if it's absent there. Whatever the changes hold for another field is ignored, and isn't an error.
- A record or list that the mask keeps in part is in the result if the changes have it, or if it holds a stored field that the mask doesn't keep, at any depth. The listing itself always stays.
- An update matches list items by position, and never moves one. README.md has to warn that reordering items is accepted and leaves their excluded fields behind, and show how to remove an item.
- An excluded item of an inner list counts as an excluded field of the item around it. `CannotRemoveItem` doesn't say which item is at fault.
- The changes are checked in full, and so is what the mask keeps of the stored listing. A failure for damage says which has it, and names the changes if both do. If the stored listing has several faults, one that trimming would report comes first.
- An update whose result would be 4 GiB or more is refused with a failure of its own, and so is a request for its size. Any other fits in a buffer as large as both inputs together.
- If `update_into` fails, it has written nothing. A buffer that's too small gets trimming's `NoRoom`, whose message still speaks of "the trimmed listing".
- The rest of a mask keeps each field that the mask doesn't keep whole, unless the mask excludes it. So a record or list that the mask keeps in part stays in the rest, even if it's empty there, and even if only an exclusion made it partial.
- The rest has the mask's exclusions and no others, so combining can bring back what the mask keeps.
- A record or list is whole if nothing that could be in it is left out, not even a later schema's field, however the mask was made. `price.*` is whole, and `price.amount, price.currency` isn't. If a mask keeps a record only as `{}` and excludes nothing in it, the rest keeps it whole, so the rest of the rest drops it.
