# Reviews

## 2027-01-07, of commit 03ce811
One minor bug, in how long a mask takes to compile. No wrong bytes, leak or panic was found beyond the gaps that README.md already names.

### What was tried
All of it ran through a built caller, which isn't committed.
- 475,000 calls on 33,000 random masks, compared byte for byte with a separate model written from README.md and NOTES.md. They used the hotel schema and random ones, chains of `combine`, `intersect` and `rest`, trims, updates, buffers one byte too small, and fields encoded out of order. On damaged listings, `trim` and `update` were compared with each other, and `check` with `decode`. Nothing differed.
- Odd paths: empty steps, signs, leading zeros, positions at and past 2^32, and other scripts' digits.
- 2,500 costly lists of 100 paths, whole and spread over masks, and 1,200 lists of 10,000 positions in one list. None was refused.
- A search over some 20,000 large requests for the most memory. The whole process peaked at 87 MB, so the limit of 100 MB held.
- A listing with 200,000 reviews, schemas up to 400,000 levels deep, and schemas with up to 100,000 fields. The 4 GiB limit wasn't tried again.

### Bugs
**1. On a wide schema, a list of paths can take far longer than the limit on work allows.**

Input: a schema of 50 records, `g00` to `g49`, each with 2,000 int fields named like `g00_0000` to `g00_1999`. Call `schema.mask` with 100,000 copies of the path `*.g00_0001`, which is 1 MB of paths.

Right answer: the mask or `TooLarge`, within 2 seconds. README.md says that a call is refused after 50,000,000 steps, or about 0.4 s, that trying a path on a field is a step, and that making a mask stays within 2 seconds. It also lets a stranger send the paths.

What it did: it returned the mask after 27 s of CPU time. With 10,000 copies it took 2.9 s. The same request spelled `**.g00_0001` is refused in 0.3 s. No wildcard is needed: on one record of 30,000 fields, 100,000 copies of the last field's name took 7 s, and of the first field's 0.1 s.

The hotel schema isn't affected. A schema of 8,000 fields took 1.3 s.

### For the owner to decide
README.md or NOTES.md names each of these, so they aren't counted as bugs. Each was seen, and could hurt a user.
1. **An update can give one guest's e-mail address to another.** Store Ann's and Bob's reviews, and update by `*, -supplier.commission, -**.email`. If the changes swap them, Bob has Ann's address and she has his. Making Bob's review absent, as README.md advises, doesn't delete it either: `{email: "bob@x"}` stays, and the manager sees `{}`. When Cy's review is later put in that position, it has Bob's address. Should such an update be refused?
2. **An update silently deletes a later schema's fields.** With that same mask, a stored listing with a 13th field and a third field in `price` lost both, though the manager's changes can't hold them. That can happen while old and new programs share a store. Should the update fail, or keep them?
3. **A later schema's private field gets past an exclusion.** That listing's two new fields are in its trim by `*, -**.email`, whatever they're named. They're also in its trim by the rest of `id, price.amount, price.currency, -**.email`. Only calling `check` first stops it.
4. **The rest of a list of permitted fields has the forbidden ones.** Intersect the permitted `id, price, reviews.*.author` with a request for `id`, and take the rest. It keeps the guests' addresses and the supplier's commission, since nothing excluded them.
5. **One damaged offset can leak an excluded text, and `check` accepts the listing.** In `supplier: {name: "Tejo", email: "desk@x", commission: 0}`, move the end of the name to the end of the address. The trim by `*, -**.email` then has the address inside the name. Should listings have a checksum?
6. **The rest keeps the mask's exclusions,** where the ticket says that it keeps whatever the mask leaves out. This is the open question in NOTES.md. The choice that was made is the safer one.

## 2027-01-07, of commit 190b3cc
This looked where the review above didn't. One minor bug, in how long `encode` takes. No wrong bytes, leak or panic was found beyond the gaps that README.md names. The code hasn't changed, so the bug above is still open.

### What was tried
All of it ran through built callers, which aren't committed.
- 25,000 calls of `encode`, 107,000 each of `decode` and `check`, and 188,000 of `get`, on 2,500 random schemas, compared with a separate model, including each failure's path, byte and kind. They had shuffled, repeated, unknown and mistyped fields, extreme numbers, bytes that look like a table, bad UTF-8, and listings cut short or given twice. Nothing differed.
- 44,000 calls of `trim_into` with too small a buffer. What was left in the buffer never depended on the contents of an excluded text.
- A search of 50,000 lists that climbed toward the costliest request that's "never refused". None was refused. Of the room for 1,500,000 runs, 10,000 paths into one list needed at most 1,250,000, and 100 paths 920,000.
- A million rounds of map and click on four cores that shared a schema and a mask, and a schema 19,000 levels deep in tasks and on other cores. The rounds whose results were compared, one in 200, were all right, and the stack held.
- 3,000 trims, rests and updates in JavaScript and WebAssembly builds. They gave the native build's bytes and failures.
- 2,500 large requests in a row, in each of three processes. Memory didn't keep growing. It isn't returned at once, so a process peaked at 121 MB, of which 108 MB was resident before that call.
- The demo, slow/largest.stet (4 GiB) and slow/importer.sh, which all work. bench/traffic.stet is as fast as before updates and rests were added, within the noise.

### Bugs
**1. On a wide record, one field out of order makes `encode` about 290 times slower.**

Input: a schema whose record `amenities` has 2,000 bool fields, `has_0000` to `has_1999`. Encode 10,000 listings of 12 KB that give all of those fields in order, except that `has_1999` comes first.

Right answer: the listings in a few seconds at most. `encode` says that fields "may come in any order", and names no cost for that. In the schema's order, the same listings take 0.23 s.

What it did: it gave the right bytes after 65 s. Shuffled fields are as slow. With 500 fields, one listing takes 0.9 ms in place of 0.009 ms. Even in the schema's order, a listing with every second one of the 2,000 fields takes over 20 times as long as one with all of them.

The hotel schema isn't affected.

### For the owner to decide
These follow from what README.md says, so they aren't counted as bugs. Each was seen, and could hurt a user. They're numbered on from the six above.

7. **A field that's inserted in the middle of a record leaks an excluded one.** Store the review `{author: "Ann", score: 9, text: "Nice", email: "ann@x"}`, and then add a text field `title` before `text` in the schema. `check` accepts the old listing, and its trim by `*, -**.email` has `text: "ann@x"`. README.md says that fields are known by position, but only comments in the source say to add new ones at the end. Should README.md warn of it, or a listing say which schema wrote it?
8. **Short changes erase the listing.** With the README's `save_edit` mask, the changes `{price: {amount: 1}}` left only that amount and the commission. The empty listing of 5 bytes left only the commission. Even `id` is removed, with no failure. Should the example exclude `id`?
9. **A click can pair the map's old fields with newer ones.** The page holds `price.amount` of 12900 EUR, and the hotel then changes to 20000 JPY. After the update by the rest, the page shows 12900 JPY. Nothing checks that both trims came from the same version, or even the same hotel. Should README.md warn of it?
