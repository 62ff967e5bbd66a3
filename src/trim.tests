import fieldmask { Schema }
import ../demo/sample
import ./budget { Budget }
import ./hotel
import ./path { parse }
import ./selection { select }

// The claims let this route give up on every listing, which would only show as slowness.
test "an ordinary listing's price is trimmed by the route for one block" {
  schema = Schema.hotel()
  listing = schema.encode(sample.hotel(7))
  var budget = Budget {}
  plan = select(:record(hotel.fields), parse("price"), edit budget) else panic("it matches")
  var buffer = List.filled(listing.size, u8(0))
  size = write_top_block(plan.outline, listing, edit buffer, proof_only(plan.runs))
  expect buffer[..size] == schema.mask(["price"]).trim(listing)
}
