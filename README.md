# fieldmask
Copies just the fields that you ask for out of a nested binary hotel listing, into a smaller listing in the same format. Nothing is decoded. Subtrees that are wholly selected move as blocks, and only the offset tables above them are rebuilt. The same masks put fields back, to update a stored listing.

Add it to a Stet project with `stet add PATH_TO_THIS_FOLDER travel/fieldmask`.

```stet
import travel/fieldmask { Schema }

fn main() {
  schema = Schema.hotel()
  listing = schema.encode(:record([
    ("id", :int(7)),
    ("price", :record([("amount", :int(12_900)), ("currency", :text("EUR"))])),
    ("reviews", :list([:record([("score", :int(9)), ("email", :text("ann@mail.example"))])])),
  ]))

  // Compile a mask once, and use it for any number of listings.
  private = schema.mask(["-supplier", "-**.email"])
  mask = schema.mask(["price.amount", "reviews"]).combine(private)

  trimmed = mask.trim(listing)
  Console.print("{schema.decode(trimmed)}")  // {price: {amount: 12900}, reviews: [{score: 9}]}
}
```

demo/main.stet trims a hotel for a map and for a detail page. To try paths of your own on it:

    stet build demo/main.stet -o tmp/demo
    tmp/demo name 'rooms.*.rates.0' -rooms.1

## Writing a schema
```stet
pub fn reviews_schema() -> Schema {
  // A new field goes after `email`, and nowhere else.
  review = fieldmask.Shape.record([("author", :text), ("text", :text), ("email", :text)])
  Schema.new([("id", :int), ("reviews", :list(review))])
}
```

**Once you have stored a listing, only add fields at the end of a record. Never remove a field, move it or give it another type.** A listing holds no names, so a field is known only by its position. Leave one that you no longer need in the schema, and stop filling it in.

Otherwise an old listing's values are read as other fields, and **an excluded one can leak.** If you add `title` before `text` above, an old review's text becomes its `title` and the guest's address becomes its `text`, which `-**.email` doesn't remove. Updates go to the wrong fields in the same way. The bytes can't show this, so `check` accepts the old listing whenever the types happen to match, and refuses it as damaged when they don't.

## Paths
| Path | Meaning |
|-|-|
| `price` | A field, with everything in it |
| `price.amount` | A field of a record |
| `photos.0` | An item of a list, counted from 0 |
| `rooms.*.name` | `*` is any one field or item |
| `**.email` | `**` is any number of levels, even none |
| `-supplier` | An exclusion, which beats every inclusion |

- The order of paths doesn't matter. Exclusions alone keep nothing, so "all but the supplier" is `["*", "-supplier"]`.
- A path that matches nothing in the schema is refused, so a misspelled exclusion can't leak its field.
- Items keep their positions. `photos.2` leaves a list whose first two items are absent.
- A record or list on the way to an included field stays, even if nothing is left in it.

## Calls
| Call | What it does |
|-|-|
| `Schema.hotel()`, `Schema.new(fields)` | The schema in src/hotel.stet, or one of your own. Its records may only grow at the end, as "Writing a schema" explains |
| `schema.mask(paths)` | Compiles a mask, unless a path is bad or the mask is too large |
| `mask.trim(listing)` | Returns the trimmed listing |
| `mask.trimmed_size(listing)` | Returns its exact size |
| `mask.trim_into(listing, edit buffer)` | Writes it to your buffer in one pass, and returns its size |
| `mask.update(stored, changes)` | Returns the stored listing, with the mask's fields taken from the changes |
| `mask.updated_size(stored, changes)` | Returns its exact size |
| `mask.update_into(stored, changes, edit buffer)` | Writes it to your buffer, and returns its size |
| `a.combine(b)` | A mask of what either includes, unless either excludes it |
| `a.intersect(b)` | A mask of what both keep |
| `mask.rest()` | A mask of what this one leaves out, apart from what it excludes |
| `schema.encode(value)`, `schema.decode(listing)` | Convert between a `Value` tree and bytes |
| `schema.get(listing, "rooms.0.name")` | Reads one field, or returns none if it's absent. It checks every offset of each table on the way, so get a long list once, and not item by item |
| `schema.check(listing)` | Checks a whole listing against the schema |

Where input comes from outside:
- **Check a listing once, as it comes in.** Trimming checks only the tables that it rebuilds, so damage inside a block is copied. So is a field from a later version of the schema, if its record is selected whole or by a final `*`, or is in a mask's rest, and `-**.email` doesn't remove one, even if it's named `email`. `check` refuses such fields, and damage that breaks the format. There's no checksum, so it can't see other damage, such as a changed offset that moves an excluded text into the kept one before it.
- **Handle `TooLarge` if a stranger sends the paths.** They can't use up your memory, but their mask may be refused.

## Updating a listing
```stet
// Whatever a manager sends, the commission and the guests' addresses stay as they were.
pub fn save_edit(stored: [u8], changes: [u8]) -> List<u8> {
  editable = Schema.hotel().mask(["*", "-supplier.commission", "-**.email"])
  editable.update(stored, changes)
}
```

- A field that trimming would keep is taken from the changes. **If it's absent there, it's removed,** so changes that hold only a price need a mask of only the price.
- Every other field stays as stored, whatever the changes hold for it. So the result still has the excluded fields. Trim it before you send it out.
- A record or list that's kept in part is updated field by field. It stays if the changes have it, or if it holds a stored field that the mask doesn't keep, at any depth. The listing itself always stays.
- Items are matched by position, and never move. A list may grow, with absent items in any gap, and ends at its last present item.
- **The changes can't drop an item that holds an excluded field,** since the next item in its position would get that field. If they lack an item that the mask keeps in part, and the stored item has an excluded field, the update is refused. That counts at any depth, but not inside a record or list that the mask doesn't keep at all.

To remove such an item, update by a mask that keeps it whole, with changes that lack it:

```stet
// This mask has no exclusions, so the address goes with its review. The others don't move.
pub fn remove_review(stored: [u8], position: Size) -> List<u8> {
  schema = Schema.hotel()
  schema.mask(["reviews.{position}"]).update(stored, schema.encode(:record([])))
}
```

**Reordering items looks like editing them, so it's accepted, and their excluded fields stay at the old positions.** If a manager swaps two reviews, each ends up with the other guest's e-mail address. The same goes for a review that's replaced by another, or moved by inserting or taking out an earlier one, so long as every position that has an address still has a review.

| Failure | When |
|-|-|
| `DamagedInput.changes(damaged)` | `check` would refuse the changes, even where the mask doesn't look |
| `DamagedInput.stored(damaged)` | `trim` would refuse the stored listing, or `check` would refuse that trim. The byte is counted in the stored listing. Damage in what the mask doesn't keep is copied |
| `CannotRemoveItem` | The changes lack a list item that holds an excluded field, as above |
| `ResultTooLarge` | The result would be 4 GiB or more |
| `NoRoom` | It doesn't fit in your buffer. One as large as both inputs together always has room |

If several apply, you get the first of them. A call that fails writes nothing to your buffer.

A later schema's field is refused in the changes. One in the stored listing is never removed. If trimming would keep it, as it does in a record that's selected whole, by a final `*` or by a mask's rest, the update fails for damage in the stored listing, and otherwise the field stays. So use the newest schema that your stored listings have, or name each field that you change, as in `price.amount`. An update can't repair damage either, since it won't overwrite any.

## Sending the rest
When a guest clicks a hotel on the map, the page already holds what the map's mask kept. Send it the rest, and put the two together with an update.

```stet
pub fn map_and_click(listing: [u8]) -> List<u8> {
  schema = Schema.hotel()
  private = schema.mask(["-supplier", "-**.supplier_cost", "-**.email"])
  map = schema.mask(["id", "price", "position"]).combine(private)
  click = map.rest()

  on_map = map.trim(listing)  // The map gets the id, the price and the position.
  missing = click.trim(listing)  // The click gets all the other fields, except the private ones.
  click.update(on_map, missing)  // Now the page has both.
}
```

- A field that the mask keeps whole isn't in the rest. It's merely not asked for, so combining can bring it back.
- A field that the mask leaves out is kept whole by the rest, apart from anything that's excluded.
- **The mask's exclusions hold for its rest too,** and for whatever you make from that. A private field that's only left unnamed is in the rest, so exclude it.
- A record or list that the mask keeps in part is in the rest too, field by field, and stays even if nothing is left in it. Items keep their positions.
- `price` and `price.*` keep the price whole. `price.amount, price.currency` keeps it in part, so the rest has `price: {}`, with any field that a later schema has added to it. A record that an exclusion reaches into is kept in part too.

The rest is an ordinary mask, for the same schema. You can trim, update, combine and intersect with it, and ask for its rest in turn.

## How large a mask may be
`mask`, `combine`, `intersect` and `rest` each return the right mask or fail with `TooLarge`, which is a different type from `BadPath` and `DifferentSchemas`. Either way, a call uses at most 100 MB beyond what you gave it. Nothing is left out of a mask to make it fit, and a refusal leaves your masks as they were.

A mask is made of *runs*, each a range of neighboring fields or items that are treated alike. A call is refused if it needs more than:

| Limit | What counts |
|-|-|
| Room for 1,500,000 runs at once, which is 60 MB | The mask, the parts that it's being made from, and up to a quarter more to grow into. A path takes about 12, or more if it matches in many places |
| 50,000,000 steps, which is about 0.4 s | Reading a byte of a path, trying it on a field, and merging or copying a run. A name is tried on each field of its record until it's found |
| 100,000 bytes in one path | |
| 20,000 open matches of one path | One for each level of the schema that it has gone into, and more if `**` lets it match in several ways |

These are counted and not measured, so the outcome doesn't depend on the machine. Nor does it depend on the order of the paths, or on which of two masks comes first. A list that's too large and also has a bad path may be refused for either reason. The limit is for one call, so how many masks you keep, or make at once, is up to you.

On the hotel schema these are never refused:
- Up to 100 paths of up to 200 bytes each, in one list or spread over masks that are then combined or intersected.
- Up to 10,000 paths such as `reviews.N.text`, whose positions are all in the same list.
- The 2,000 paths that name each of 20 rates in each of 100 rooms.

What reaches the limit is positions in nested lists, since they multiply. `**.N.**.amount` names both a room and a rate, and 350 such paths are accepted where 400 aren't. On replies that are nested 12 deep, the one path `**.1.text` is refused.

On a wide schema, it's finding the names that reaches the limit. A try counts a step more for each 64 bytes of the name. It also counts up to a step more for each 20,000 fields and lists in the whole schema, to at most 20, since it then has to wait for memory. So one list can name each field in a record of 9,000, but not of 10,000. With 50 records of 2,000 fields, it can name each field in 10 of them. For more, use `*`, or combine several masks. `combine` and `intersect` also compare their masks' schemas, which isn't counted, and took 0.1 s for three million fields.

A rest needs runs for the gaps between the mask's own, so a mask that was accepted may have a rest that's refused.

## The format
A value is a tag byte and its contents. Numbers are little-endian, and a listing is one record of less than 4 GiB.

| Tag | Type | Contents |
|-|-|-|
| 0 | record or list | For n slots, n + 1 offsets of 32 bits, counted from the tag, and then the slots' values with no gaps |
| 1 | bool | One byte, 0 or 1 |
| 2, 3 | int, float | Eight bytes, in two's complement or IEEE 754 |
| 4, 5 | text, bytes | UTF-8, or any bytes |

A field's slot is its position in the schema. An empty slot is an absent field, and the last slot is never empty.

## Speed
bench/traffic.stet checks 10,000 listings of about 30 KB, and then serves 100,000 requests that each compile a mask and trim listings picked at random. On one core of a busy x86-64 server that takes 3.1 s, and 327 MB of memory, of which 313 MB is the listings.

| For each request | Compiling and combining | `trim`, for each listing | `trim_into` |
|-|-|-|-|
| A map's id, price and position | 0.8 µs | 100 ns | 90 ns |
| A search result, with each room's first price and each review's score | 2.6 µs | 2.4 µs | 2.2 µs |
| A detail page, with nearly everything | 2.2 µs | 8 µs | 6 µs |

Checking a listing takes 10 µs. bench/main.stet times single calls, on listings of one size.

Much of that time is spent waiting for memory. A call asks ahead for the parts of its own listing, but can't know which listing is next. If you have many to trim, first call `listing.prefetch(0)` and `listing.prefetch(64)` on each. That made the map's trims over twice as fast.

bench/main.stet also times updates, on 10,000 listings of 19 KB. These are its best rounds, in which copying a listing to a buffer takes 1.6 µs, and decoding and encoding it takes 16 µs. An update checks the changes and the stored fields that they replace, so it costs more the more the mask keeps.

| Changes | `update` | `update_into` |
|-|-|-|
| A new price | 1.9 µs | 1.6 µs |
| A manager's copy of nearly everything | 8.6 µs | 8.3 µs |

tests/limits/wide.stet encodes 10,000 listings of 2,000 flags. That takes 0.2 s with the flags in the schema's order, under a second in any other, and less with fewer of them.

A stored table that's kept in part, and that the changes lack, may be read once for each table above it. That only shows on a very deep schema. Removing `**.text` from replies takes under 0.1 ms if they're 40 deep, 85 ms at 1,000, and 7 s at 9,000.

## What's proved
The rules below are proved of the code that a caller runs, for every schema, path and listing. The claims are in fieldmask.stet and src/promises.stet. A field is *kept whole* if the mask keeps it with everything in it.

The rules share three gaps:
- **A mask may be refused as too large.** The proofs say what a mask does once you have it. Which requests are refused is only tested.
- **A field is known by its position and its offsets.** So no rule stops damage or a rearranged schema from moving excluded bytes into a kept field, or an update that reorders items from pairing them with each other's excluded fields.
- **A name in a path only matches the fields that your schema has.** A later schema's field can pass through a trim, even if an exclusion has its name.

**Masks**
- A mask keeps the fields that your paths include, with everything in them and the records and lists on the way to them. It leaves out all the others, and whatever is excluded, in whatever order the paths come. The proof starts from the paths' text, with `*` and `**` as in the table above.
- A list with a path that's malformed or matches nothing is always refused, and no other list is refused as having a bad path.
- `combine` keeps what either mask keeps unless either excludes it, and `intersect` keeps what both keep. Both remember every exclusion, and both fail with `DifferentSchemas` exactly when the schemas differ.
- `rest` keeps exactly the fields that the mask neither keeps whole nor excludes, and has the same schema and exclusions.
- No finished mask has more than 1,500,000 runs. The memory and time that it takes to make one are only tested.
- `get` reads the field that a mask would find at the same path. It refuses a path exactly when that doesn't name one field.

**Trimming,** whenever `trim` returns, even from a damaged listing
- A field that's kept whole has the same bytes at the same place. `get` gives the same value for it on both listings, and can only fail if the original isn't valid.
- A field is present in the result exactly when it was present and the mask keeps it.
- No other field leaves a trace. Two listings that differ only in fields that aren't kept are trimmed to the same bytes.
- Two masks in turn give the same bytes as their intersection.
- `trimmed_size` is the size of what `trim` returns, and is never more than the listing's.
- `trim_into` succeeds whenever `trim` would and the result fits, so a buffer of the listing's size always has room. It then writes the same bytes as `trim`, and leaves the rest of the buffer alone. Neither it nor `trimmed_size` allocates.

**Updates,** whenever `update` returns, even from a damaged stored listing
- A field that the mask excludes or doesn't keep has the same bytes as it did in the stored listing, at the same place, or is still absent.
- A field that's kept whole has the same bytes as it does in the changes, or is absent if it's absent there.
- A record or list that's kept in part is present exactly when the changes have it, or it holds a stored field that isn't kept.
- A field that your schema doesn't know is never removed, changed or added.
- Where the changes lack a list item, no excluded field is left in it, apart from any inside a record or list that the mask doesn't keep at all.
- No other field of the changes leaves a trace. Two listings of changes that are trimmed to the same bytes give the same result.
- If `check` accepts the stored listing, it accepts the result.
- `updated_size` is the size of what `update` returns, and is never more than both inputs together. `update_into` writes those same bytes, and leaves the rest of the buffer alone, or all of it if it fails. Neither allocates.
- All three calls fail exactly as the table under "Updating a listing" says, and name the input that's damaged.
- Updating a valid listing with its own trimmed copy gives back the same bytes. Updating an empty listing with valid changes gives the same bytes as trimming them.

**A mask and its rest,** whenever `rest` and the trims or the update return
- No text, number or other single value is in both a listing's trim by the mask and its trim by the rest.
- A field that the mask leaves out has the same bytes in the rest's trim, unless it or something in it is excluded. An excluded field isn't there.
- An update by the rest never changes, adds or removes a field that the mask keeps whole or excludes.
- For a valid listing, updating the mask's trim by the rest, with the rest's trim as the changes, never fails. It gives the listing without its excluded fields, which is the same bytes if the mask has no exclusions.

**Valid and damaged listings**
- `check` and `decode` accept exactly the listings that follow the format and the schema.
- A listing that `check` accepts is never refused by `get` or by a mask of that schema, and is trimmed to one that `check` accepts. Trimming refuses a listing only if it, or a record or list that the mask goes into, has a wrong tag or bad offsets.
- Every call of a Schema or a Mask ends, and none panics. The `panic` lines in the source are proved to be out of reach. A call can still run out of memory, or of stack, since recursion goes as deep as your schema does. When that was tried, a schema of 200,000 levels fit the stack, and one of 400,000 didn't.

The proofs rest on definitions that a reviewer has to read: `covers` and `leads_to` in src/path.stet for a path, `is_table` and `value_at` in src/format.stet and `is_valid` in src/check.stet for the format, and `reads_as` in src/reader.stet for a decoded value. The trimmer is proved to give the bytes of a plain model in src/trim_model.stet, and src/trim_laws.stet proves the promises of that model. src/update_model.stet and src/update_laws.stet do the same for updates, and rest on `Removal.strands_field` in the first for an item that can't be removed, and on `is_unknown` in src/shape.stet for a later schema's field. Nothing above depends on a check at run time.

## What's only tested
- That making a mask stays within 100 MB and 2 seconds. test/memory.sh measures the built package on known and random requests, and the most seen in 3,000 more was 78 MB. For the rests of 1,000 random masks it was 57 MB. Its widest schema has two million fields, and test/wide.sh draws other wide ones, with names of up to 32 KB.
- That the requests listed above are never too large, and that order doesn't affect a refusal. tests/limit.tests tries the costliest forms that are known, and test/memory.sh shuffles lists that are just at the limit.
- That `encode` writes a valid listing that decodes to your value, and which values it refuses. test/wide.sh times it on wide records, with any choice and order of fields.
- What a failure says: which path, which byte and which kind of damage.
- That a subtree that's wholly selected moves as one block. The bytes would be the same if it didn't. A record whose fields are all named one by one doesn't count, so its table is rebuilt. It's also only tested that an update moves a stored subtree that the mask doesn't keep without opening it.
- That when `trim_into` fails, it has written nothing of a field that isn't kept. The buffer isn't a listing then, so don't send it.

tests/rules.tests also tries the proved rules against a plain version that works on decoded values, and shares none of those definitions. It draws every type, records of up to 36 fields and lists of up to 40 items. tests/routes.tests steps across the sizes of table and block at which the tuned code changes its route. tests/original/ has the masks and the encoder as they were before they were tuned, and the package is tested to give the same bytes and the same failures, on whole and damaged listings. test/large.stet trims and updates a listing with 100,000 reviews, and slow/largest.stet one of 4 GiB.

A program that imports the package proves again the claims that it relies on, under stricter rules. So test/import.sh releases the examples above from a project of its own, and slow/importer.sh releases a program that makes every call and relies on every promise. Run that one after you change a claim.
