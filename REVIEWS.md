# Reviews

## 2027-01-07, of commit 03ce811
One minor bug, in how long a mask takes to compile. No wrong bytes, leak or panic was found beyond the gaps that README.md already names.

### What was tried
All of it ran through a built caller, which isn't committed.
- 475,000 calls on 33,000 random masks, compared byte for byte with a separate model written from README.md and NOTES.md. They used the hotel schema and random ones, chains of `combine`, `intersect` and `rest`, trims, updates, buffers one byte too small, and fields encoded out of order. On damaged listings, `trim` and `update` were compared with each other, and `check` with `decode`. Nothing differed.
- Odd paths: empty steps, signs, leading zeros, positions at and past 2^32, and other scripts' digits.
- 2,500 costly lists of 100 paths, whole and spread over masks, and 1,200 lists of 10,000 positions in one list. None was refused.
- A search over some 20,000 large requests for the most memory. The whole process peaked at 87 MB, so the limit of 100 MB held.
- A listing with 200,000 reviews, schemas up to 400,000 levels deep, and schemas with up to 100,000 fields. The 4 GiB limit wasn't tried again.

### Bugs
**1. On a wide schema, a list of paths can take far longer than the limit on work allows.**

Input: a schema of 50 records, `g00` to `g49`, each with 2,000 int fields named like `g00_0000` to `g00_1999`. Call `schema.mask` with 100,000 copies of the path `*.g00_0001`, which is 1 MB of paths.

Right answer: the mask or `TooLarge`, within 2 seconds. README.md says that a call is refused after 50,000,000 steps, or about 0.4 s, that trying a path on a field is a step, and that making a mask stays within 2 seconds. It also lets a stranger send the paths.

What it did: it returned the mask after 27 s of CPU time. With 10,000 copies it took 2.9 s. The same request spelled `**.g00_0001` is refused in 0.3 s. No wildcard is needed: on one record of 30,000 fields, 100,000 copies of the last field's name took 7 s, and of the first field's 0.1 s.

The hotel schema isn't affected. A schema of 8,000 fields took 1.3 s.

### For the owner to decide
README.md or NOTES.md names each of these, so they aren't counted as bugs. Each was seen, and could hurt a user.
1. **An update can give one guest's e-mail address to another.** Store Ann's and Bob's reviews, and update by `*, -supplier.commission, -**.email`. If the changes swap them, Bob has Ann's address and she has his. Making Bob's review absent, as README.md advises, doesn't delete it either: `{email: "bob@x"}` stays, and the manager sees `{}`. When Cy's review is later put in that position, it has Bob's address. Should such an update be refused?
2. **An update silently deletes a later schema's fields.** With that same mask, a stored listing with a 13th field and a third field in `price` lost both, though the manager's changes can't hold them. That can happen while old and new programs share a store. Should the update fail, or keep them?
3. **A later schema's private field gets past an exclusion.** That listing's two new fields are in its trim by `*, -**.email`, whatever they're named. They're also in its trim by the rest of `id, price.amount, price.currency, -**.email`. Only calling `check` first stops it.
4. **The rest of a list of permitted fields has the forbidden ones.** Intersect the permitted `id, price, reviews.*.author` with a request for `id`, and take the rest. It keeps the guests' addresses and the supplier's commission, since nothing excluded them.
5. **One damaged offset can leak an excluded text, and `check` accepts the listing.** In `supplier: {name: "Tejo", email: "desk@x", commission: 0}`, move the end of the name to the end of the address. The trim by `*, -**.email` then has the address inside the name. Should listings have a checksum?
6. **The rest keeps the mask's exclusions,** where the ticket says that it keeps whatever the mask leaves out. This is the open question in NOTES.md. The choice that was made is the safer one.
