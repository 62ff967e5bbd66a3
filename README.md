# fieldmask
Copies just the fields that you ask for out of a nested binary hotel listing, into a smaller listing in the same format. Nothing is decoded. Subtrees that are wholly selected move as blocks, and only the offset tables above them are rebuilt.

Add it to a Stet project with `stet add PATH_TO_THIS_FOLDER travel/fieldmask`.

```stet
import travel/fieldmask { Schema }

fn main() {
  schema = Schema.hotel()
  listing = schema.encode(:record([
    ("id", :int(7)),
    ("price", :record([("amount", :int(12_900)), ("currency", :text("EUR"))])),
    ("reviews", :list([:record([("score", :int(9)), ("email", :text("ann@mail.example"))])])),
  ]))

  // Compile a mask once, and use it for any number of listings.
  private = schema.mask(["-supplier", "-**.email"])
  mask = schema.mask(["price.amount", "reviews"]).combine(private)

  trimmed = mask.trim(listing)
  Console.print("{schema.decode(trimmed)}")  // {price: {amount: 12900}, reviews: [{score: 9}]}
}
```

demo/main.stet trims a hotel for a map and for a detail page. To try paths of your own on it:

    stet build demo/main.stet -o tmp/demo
    tmp/demo name 'rooms.*.rates.0' -rooms.1

## Paths
| Path | Meaning |
|-|-|
| `price` | A field, with everything in it |
| `price.amount` | A field of a record |
| `photos.0` | An item of a list, counted from 0 |
| `rooms.*.name` | `*` is any one field or item |
| `**.email` | `**` is any number of levels, even none |
| `-supplier` | An exclusion, which beats every inclusion |

- The order of paths doesn't matter. Exclusions alone keep nothing, so "all but the supplier" is `["*", "-supplier"]`.
- A path that matches nothing in the schema is refused, so a misspelled exclusion can't leak its field.
- Items keep their positions. `photos.2` leaves a list whose first two items are absent.
- A record or list on the way to an included field stays, even if nothing is left in it.

## Calls
| Call | What it does |
|-|-|
| `Schema.hotel()`, `Schema.new(fields)` | The schema in src/hotel.stet, or one of your own, written in the same way |
| `schema.mask(paths)` | Compiles a mask |
| `mask.trim(listing)` | Returns the trimmed listing |
| `mask.trimmed_size(listing)` | Returns its exact size |
| `mask.trim_into(listing, edit buffer)` | Writes it to your buffer in one pass, and returns its size |
| `a.combine(b)` | A mask of what either includes, unless either excludes it |
| `a.intersect(b)` | A mask of what both keep |
| `schema.encode(value)`, `schema.decode(listing)` | Convert between a `Value` tree and bytes |
| `schema.get(listing, "rooms.0.name")` | Reads one field, or returns none if it's absent |
| `schema.check(listing)` | Checks a whole listing against the schema |

Where input comes from outside:
- **Check a listing once, as it comes in.** Trimming checks only the tables that it rebuilds, so damage inside a block is copied. So is a field from a later version of the schema, if its record is selected whole or by a final `*`, and `-**.email` can't see into one. `check` refuses both. There's no checksum.
- **Limit how many paths a stranger may send.** Paths that name positions in nested lists multiply. In the worst case that was tried, 100 took 3 ms to compile, and 4,000 took 4 s and 4 GB.

## The format
A value is a tag byte and its contents. Numbers are little-endian, and a listing is one record of less than 4 GiB.

| Tag | Type | Contents |
|-|-|-|
| 0 | record or list | For n slots, n + 1 offsets of 32 bits, counted from the tag, and then the slots' values with no gaps |
| 1 | bool | One byte, 0 or 1 |
| 2, 3 | int, float | Eight bytes, in two's complement or IEEE 754 |
| 4, 5 | text, bytes | UTF-8, or any bytes |

A field's slot is its position in the schema. An empty slot is an absent field, and the last slot is never empty.

## Speed
bench/main.stet trims 10,000 listings of 19 KB in turn. These are its times for each listing, on one x86-64 core. Decoding one and encoding it again takes 55 µs.

| Mask | `trim` | `trim_into` |
|-|-|-|
| A map's id, price and position | 90 ns | 50 ns |
| A search result, with each room's first price | 2.6 µs | 1.9 µs |
| Everything but the private fields | 5.8 µs | 3.7 µs |

## What's proved
- No listing or path, however damaged, makes the package index out of range or overflow.
- A result is never larger than its listing, so a buffer of the listing's size always has room. `trimmed_size` and `trim_into` never allocate.
- Given what each path matches, a mask's list of moves keeps exactly the fields that some inclusion reaches and no exclusion covers.
- The moves of an intersection keep exactly the fields that both masks keep. Those of a combination keep the fields that either keeps and neither excludes. Both remember every exclusion.

## What's only tested
Matching a path against the schema, and carrying out the moves on bytes, aren't proved. So these rules are tested, on random schemas, listings and paths, and against a plain version that works on decoded values:
- Every selected field reads as it did, and no other field's bytes are left.
- Two masks in turn give the same bytes as their intersection.
- A valid listing is trimmed to a valid one, of the calculated size. `trim` also checks that size on every call, and would panic if it were wrong.

Encoding, decoding and checking are only tested too. test/large.stet trims a listing with 100,000 reviews, and slow/largest.stet one of 4 GiB. Recursion goes as deep as your schema does, and isn't proved to fit the stack.
