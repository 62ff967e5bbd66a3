# fieldmask
A travel site's map needs a hotel's price and position, its detail page needs rooms and photos, and neither should get a guest's e-mail address. This package lets you store each hotel once, as a binary *listing*, and give each page a smaller listing with only the fields that it should have. That's called *trimming*. It's quick because nothing is decoded, and whatever you ask for whole is copied as one block.

## Trimming a listing
Add the package to a Stet project with `stet add PATH_TO_THIS_FOLDER travel/fieldmask`. Put this in src/main.stet, and run it with `stet run`.

```stet
import travel/fieldmask { Schema }

fn main() {
  // A schema gives the names and types of a listing's fields.
  schema = Schema.hotel()
  listing = schema.encode(:record([
    ("id", :int(7)),
    ("price", :record([("amount", :int(12_900)), ("currency", :text("EUR"))])),
    ("reviews", :list([:record([("score", :int(9)), ("email", :text("ann@mail.example"))])])),
  ]))

  // A mask says which fields to keep. Make it once, and use it for any number of listings.
  mask = schema.mask(["price.amount", "reviews", "-**.email"])

  trimmed = mask.trim(listing)
  Console.print("{schema.decode(trimmed)}")
}
```

It prints `{price: {amount: 12900}, reviews: [{score: 9}]}`. The mask was made from *paths*, which have these forms:

| Path | Meaning |
|-|-|
| `price` | A field, with everything in it |
| `price.amount` | A field of a record |
| `photos.0` | An item of a list, counted from 0 |
| `rooms.*.name` | `*` is any one field or item |
| `**.email` | `**` is any number of levels, even none |
| `-supplier` | An exclusion |

Exclusions alone keep nothing, so "all but the supplier" is `["*", "-supplier"]`. Items keep their positions, so `photos.2` leaves a list whose first two items are absent.

To try paths of your own on a sample hotel, run the demo from this folder:

    stet build demo/main.stet -o tmp/demo
    tmp/demo name 'rooms.*.rates.0' -rooms.1

## What's proved
These rules are proved of the code that you run, for every schema, path and listing. None depends on a check at run time. A field is *kept whole* if the mask keeps it with everything in it.

**A mask keeps just what you asked for.**
- It keeps the fields that your paths include, with everything in them, and the records and lists on the way to them, even if those are left empty. An exclusion beats every inclusion, in whatever order the paths come.
- A path that's malformed or matches nothing in the schema is always refused, so a misspelled exclusion can't leak its field. No other path is called bad.
- `combine` keeps what either mask keeps unless either excludes it, and `intersect` keeps what both keep. Both remember every exclusion, and both fail with `DifferentSchemas` exactly when the schemas differ.

**A trim has those fields and no others.** That holds whenever it succeeds, even on a damaged listing.
- A field is in the result exactly when it was in the listing and the mask keeps it.
- A field that's kept whole has the same bytes at the same path. `get` gives the same value for it on both listings, and can only fail if the original isn't valid.
- No other field leaves a trace. Two listings that differ only in fields that aren't kept are trimmed to the same bytes.
- Two masks in turn give the same bytes as their intersection.
- `trimmed_size` is exact, and is never more than the listing's size. `trim_into` writes the same bytes as `trim` whenever they fit, and leaves the rest of your buffer alone. Neither allocates.

**A valid listing stays valid, and a damaged one can't crash your program.**
- `check` and `decode` accept exactly the listings that follow the format and the schema.
- A listing that `check` accepts is never refused by `get` or `trim`, and `check` accepts its trim. Trimming refuses a listing only if it, or a record or list that the mask goes into, has a wrong tag or bad offsets.
- `get` reads the field that a mask would find at the same path, and refuses a path exactly when it doesn't name one field.
- Every call of a Schema or a Mask ends, and none panics. A call can still run out of memory, or of stack, since recursion goes as deep as your schema does. A schema of 200,000 levels fit the stack, and one of 400,000 didn't.

A mask can also [update a listing](#updating-a-listing), or [send the rest](#sending-the-rest) of one. Those sections list their own proved rules.

The proofs leave three gaps:
- **A mask may be [refused as too large](#how-large-a-mask-may-be).** They only say what it does once you have it.
- **A field is known only by its position and its offsets.** So they don't stop [damage](#input-from-outside), a [rearranged schema](#writing-a-schema) or [reordered items](#removing-and-reordering-items) from putting an excluded value in the wrong place.
- **A path only matches the names that your schema has.** A [later schema's field](#input-from-outside) can get past an exclusion.

## What's only tested
- Making a mask takes at most 100 MB beyond what you gave the call, and at most 2 seconds. The most that was seen in thousands of random requests was 78 MB.
- Requests within the [limits](#how-large-a-mask-may-be) are accepted, and a refusal doesn't depend on the order of the paths, or on which of two masks comes first.
- `encode` writes a valid listing that decodes to your value, and refuses a value that doesn't fit the schema.
- A failure names the right path, byte and kind of damage.
- A subtree that's wholly selected moves as one block, and an update moves one that the mask doesn't keep without opening it. A record whose fields are all named one by one doesn't count, and is rebuilt.
- When `trim_into` fails, it has written nothing of a field that isn't kept. Your buffer may hold some of the others, but it isn't a listing, so don't send it.

## Calls
| Call | What it does |
|-|-|
| `Schema.hotel()`, `Schema.new(fields)` | Gives the schema in src/hotel.stet, or one of your own |
| `schema.encode(value)`, `schema.decode(listing)` | Converts between a `Value` tree and bytes |
| `schema.check(listing)` | Checks a whole listing against the schema |
| `schema.get(listing, "rooms.0.name")` | Reads one field, or returns none if it's absent. It checks every offset of each record and list on the way, so get a long list once, and not item by item |
| `schema.mask(paths)` | Makes a mask |
| `a.combine(b)`, `a.intersect(b)`, `mask.rest()` | Makes a mask from others |
| `mask.trim(listing)`, `mask.update(stored, changes)` | Returns a new listing |
| `mask.trimmed_size(listing)`, `mask.updated_size(stored, changes)` | Returns that listing's size |
| `mask.trim_into(listing, edit buffer)`, `mask.update_into(stored, changes, edit buffer)` | Writes that listing to your buffer, and returns its size |

## Input from outside
**Check a listing once, as it comes in.** Trimming checks only the records and lists that it rebuilds, so damage inside a block is copied. So is a field from a later version of the schema, if its record is selected whole or by a final `*`, or is in a mask's rest. `-**.email` doesn't remove such a field, even if it's named `email`.

`check` refuses those fields, and damage that breaks the format. There's no checksum, so it can't see other damage, such as a changed offset that moves an excluded text into the kept one before it.

**Handle `TooLarge` if a stranger sends the paths.** It's a different type from `BadPath` and `DifferentSchemas`.

## Writing a schema
```stet
pub fn reviews_schema() -> Schema {
  // A new field goes after `email`, and nowhere else.
  review = fieldmask.Shape.record([("author", :text), ("text", :text), ("email", :text)])
  Schema.new([("id", :int), ("reviews", :list(review))])
}
```

**Once you have stored a listing, only add fields at the end of a record. Never remove a field, move it or give it another type.** A listing holds no names. Leave a field that you no longer need in the schema, and stop filling it in.

Otherwise an old listing's values are read as other fields, and **an excluded one can leak.** If you add `title` before `text` above, an old review's text becomes its `title` and the guest's address becomes its `text`, which `-**.email` doesn't remove. Updates go to the wrong fields in the same way. `check` accepts the old listing whenever the types happen to match, and refuses it as damaged when they don't.

## Updating a listing
An update takes the mask's fields from a second listing, the *changes*, and puts them in a stored one.

```stet
// Whatever a manager sends, the id, the commission and the e-mail addresses stay as they were.
pub fn save_edit(stored: [u8], changes: [u8]) -> List<u8> {
  editable = Schema.hotel().mask(["*", "-id", "-supplier.commission", "-**.email"])
  editable.update(stored, changes)
}
```

**Short changes erase fields, with no failure.** Changes that hold only a price need a mask of only the price. Under this one they'd erase the name and the rooms, and without its `-id`, even the id.

**The result still has the excluded fields,** so trim it before you send it out.

These rules are proved of every update that succeeds, even on a damaged stored listing:
- A field that's kept whole has the bytes that it has in the changes, or is removed if it's absent there.
- A field that the mask excludes or doesn't keep stays as stored, and nothing that the changes hold for it reaches the result.
- A record or list that's kept in part is updated field by field. It stays exactly when the changes have it, or it holds a stored field that the mask doesn't keep, at any depth. The listing itself always stays.
- Items are matched by position, and never move. A list may grow, with absent items in any gap.
- A field that your schema doesn't know is never removed, changed or added.
- If `check` accepts the stored listing, it accepts the result.
- Updating a valid listing with its own trim gives back the same bytes, and updating an empty listing with valid changes gives their trim.
- `updated_size` is exact, and is never more than both inputs together. `update_into` writes the same bytes as `update`, and leaves the rest of your buffer alone, or all of it if it fails. Neither allocates.

It's also proved that the three calls fail exactly as this table says, with the first failure that applies.

| Failure | When |
|-|-|
| `DamagedInput.changes(damaged)` | `check` would refuse the changes, even where the mask doesn't look |
| `DamagedInput.stored(damaged)` | `trim` would refuse the stored listing, or `check` would refuse that trim |
| `CannotRemoveItem` | The changes lack a list item that the mask keeps in part, and the stored item holds an excluded field. That counts at any depth, but not inside a record or list that the mask doesn't keep at all |
| `ResultTooLarge` | The result would be 4 GiB or more |
| `NoRoom` | The result doesn't fit in the buffer of `update_into` |

So **an update can't repair damage.** It refuses damage in what the mask keeps, and gives its byte in the stored listing, and it copies any other. A later schema's field counts as damage in the same way, so use the newest schema that your stored listings have, or name each field that you change, as in `price.amount`.

### Removing and reordering items
`CannotRemoveItem` stops an excluded field from staying behind, where the next item in that position would get it. To remove such an item, update by a mask that keeps it whole, with changes that lack it:

```stet
// This mask has no exclusions, so the address goes with its review. The others don't move.
pub fn remove_review(stored: [u8], position: Size) -> List<u8> {
  schema = Schema.hotel()
  schema.mask(["reviews.{position}"]).update(stored, schema.encode(:record([])))
}
```

**Reordering items looks like editing them, so it's accepted, and their excluded fields stay at the old positions.** If a manager swaps two reviews, each ends up with the other guest's e-mail address. The same goes for a review that's replaced by another, or moved by inserting or taking out an earlier one, so long as every position that has an address still has a review.

## Sending the rest
When a guest clicks a hotel on the map, the page already holds what the map's mask kept. Send it the *rest*, and put the two together with an update. The rest is an ordinary mask for the same schema, so every call works on it.

```stet
pub fn map_and_click(listing: [u8]) -> List<u8> {
  schema = Schema.hotel()
  private = schema.mask(["-supplier", "-**.supplier_cost", "-**.email"])
  map = schema.mask(["id", "price", "position"]).combine(private)
  click = map.rest()

  on_map = map.trim(listing)  // The map gets the id, the price and the position.
  missing = click.trim(listing)  // The click gets all the other fields, except the private ones.
  click.update(on_map, missing)  // Now the page has both.
}
```

**Both trims have to come from the same version of the same listing,** and nothing checks that they do. If the map kept only `price.amount`, and the price then goes from 12900 EUR to 20000 JPY, the page pairs the old amount with the new currency, and shows 12900 JPY.

**A private field that's only left unnamed is in the rest,** so exclude it.

These rules are proved, unless the rest is too large to make:
- The rest keeps exactly the fields that the mask neither keeps whole nor excludes. It has the mask's exclusions and no others, so combining can bring back what the mask keeps.
- No text, number or other single value is in both trims.
- A field that the mask leaves out has the same bytes in the rest's trim, unless it or something in it is excluded.
- An update by the rest never changes, adds or removes a field that the mask keeps whole or excludes.
- For a valid listing, putting its two trims together as above never fails, and gives the listing without its excluded fields.

So a record or list that the mask keeps in part is in both trims, even if nothing is left in it. `price` and `price.*` keep the price whole. `price.amount, price.currency` keeps it in part, so the rest has `price: {}`, with any field that a later schema has added to it. A record that an exclusion reaches into is kept in part too.

## How large a mask may be
`mask`, `combine`, `intersect` and `rest` each return the right mask or fail with `TooLarge`. Nothing is left out of a mask to make it fit, and a refusal leaves your masks as they were. The limit is for one call, so how many masks you keep, or make at once, is up to you.

A mask is made of *runs*, each a range of neighboring fields or items that are treated alike. It's proved that no finished mask has more than 1,500,000. A call is refused if it needs more than the limits below, which are counted and not measured, so they're the same on every machine.

| Limit | What counts |
|-|-|
| Room for 1,500,000 runs at once, which is 60 MB | The mask, the parts that it's being made from, and up to a quarter more to grow into. A path takes about 12, or more if it matches in many places |
| 50,000,000 steps, which is about 0.4 s | Reading a byte of a path, trying it on a field, and merging or copying a run. A name is tried on each field of its record until it's found |
| 100,000 bytes in one path | |
| 20,000 open matches of one path | One for each level of the schema that it has gone into, and more if `**` lets it match in several ways |

A list that's too large and also has a bad path may be refused for either reason. A rest needs runs for the gaps between the mask's own, so a mask that was accepted may have a rest that's refused.

On the hotel schema these are never refused:
- Up to 100 paths of up to 200 bytes each, in one list or spread over masks that are then combined or intersected.
- Up to 10,000 paths such as `reviews.N.text`, whose positions are all in the same list.
- The 2,000 paths that name each of 20 rates in each of 100 rooms.

What reaches the limit is positions in nested lists, since they multiply. `**.N.**.amount` names both a room and a rate, and 350 such paths are accepted where 400 aren't. On replies that are nested 12 deep, the one path `**.1.text` is refused.

On a wide schema, it's finding the names. A try counts a step more for each 64 bytes of the name, and up to a step more for each 20,000 fields and lists in the whole schema, to at most 20. So one list can name each field in a record of 9,000, but not of 10,000. With 50 records of 2,000 fields, it can name each field in 10 of them. For more, use `*`, or combine several masks. `combine` and `intersect` also compare their masks' schemas, which isn't counted, and took 0.1 s for three million fields.

## Speed
bench/traffic.stet checks 10,000 listings of about 30 KB, at 10 µs each, and then serves 100,000 requests that each make a mask and trim listings picked at random. On one core of a busy x86-64 server that takes 3.1 s, and 327 MB of memory, of which 313 MB is the listings.

| For each request | Making the mask | `trim`, for each listing | `trim_into` |
|-|-|-|-|
| A map's id, price and position | 0.8 µs | 100 ns | 90 ns |
| A search result, with each room's first price and each review's score | 2.6 µs | 2.4 µs | 2.2 µs |
| A detail page, with nearly everything | 2.2 µs | 8 µs | 6 µs |

Much of that is waiting for memory. If you have many listings to trim, first call `listing.prefetch(0)` and `listing.prefetch(64)` on each. That made the map's trims over twice as fast.

bench/main.stet times single calls on listings of 19 KB, which take 1.6 µs to copy and 16 µs to decode and encode. An update checks the changes and the stored fields that they replace, so it costs more the more the mask keeps. These are its best rounds:

| Changes | `update` | `update_into` |
|-|-|-|
| A new price | 1.9 µs | 1.6 µs |
| A manager's copy of nearly everything | 8.6 µs | 8.3 µs |

An update can be slow on a very deep schema. A stored record or list that's kept in part, and that the changes lack, may be read once for each one above it. Removing `**.text` from replies takes under 0.1 ms if they're 40 deep, 85 ms at 1,000, and 7 s at 9,000.

Encoding 10,000 listings of 2,000 flags takes 0.2 s with the flags in the schema's order, and under a second in any other.

## The format
A value is a tag byte and its contents. Numbers are little-endian, and a listing is one record of less than 4 GiB.

| Tag | Type | Contents |
|-|-|-|
| 0 | record or list | For n slots, n + 1 offsets of 32 bits, counted from the tag, and then the slots' values with no gaps |
| 1 | bool | One byte, 0 or 1 |
| 2, 3 | int, float | Eight bytes, in two's complement or IEEE 754 |
| 4, 5 | text, bytes | UTF-8, or any bytes |

A field's slot is its position in the schema. An empty slot is an absent field, and the last slot is never empty.

## Working on the package
The claims are in fieldmask.stet and src/promises.stet. The code is proved to give the bytes of the plain models in src/trim_model.stet and src/update_model.stet, and src/trim_laws.stet and src/update_laws.stet prove the promises of those. The proofs rest on definitions that a reviewer has to read:

| For | Read |
|-|-|
| A path | `covers` and `leads_to` in src/path.stet |
| The format | `is_table` and `value_at` in src/format.stet, and `is_valid` in src/check.stet |
| A decoded value | `reads_as` in src/reader.stet |
| When an update is refused | `are_sound` and `Removal.strands_field` in src/update_model.stet |
| A later schema's field | `is_unknown` in src/shape.stet |

| Test | What it tries |
|-|-|
| tests/rules.tests | The proved rules, on random schemas, against a plain version that shares none of those definitions |
| tests/original.tests | That the bytes and failures are those of the code before it was tuned, which is in tests/original/ |
| tests/routes.tests | The sizes at which the tuned code changes its route |
| tests/limit.tests | The costliest requests that are known |
| test/memory.sh, test/wide.sh | The built package's memory and time, by the programs in tests/limits/, with up to two million fields and names of up to 32 KB |
| test/large.stet, slow/largest.stet | A listing with 100,000 reviews, and one of 4 GiB |
| test/import.sh, slow/importer.sh | Releasing this page's examples, and a program that relies on every promise, from projects of their own. An importer proves the claims again under stricter rules, so run the second after you change one |
