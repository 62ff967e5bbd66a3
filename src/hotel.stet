// The fields of a hotel listing. They're stored by position, so add new ones only at the end of
// their record, and never remove one, move it or change its type.

import ./shape { Fields, Shape }

// An amount is in the currency's smallest unit, such as cents.
const money = Shape.record([("amount", :int), ("currency", :text)])

const photo = Shape.record([
  ("url", :text),
  ("caption", :text),
  ("width", :int),
  ("height", :int),
  ("preview", :bytes),
])

const rate =
  Shape.record([("name", :text), ("price", money), ("refundable", :bool), ("supplier_cost", money)])

const room = Shape.record([
  ("name", :text),
  ("sleeps", :int),
  ("description", :text),
  ("photos", :list(photo)),
  ("rates", :list(rate)),
])

const review = Shape.record([("author", :text), ("score", :int), ("text", :text), ("email", :text)])

// What a map needs comes first, so that it's one move and leaves a short table.
pub const fields: Fields = [
  ("id", :int),
  ("price", money),
  ("position", :record([("latitude", :float), ("longitude", :float)])),
  ("name", :text),
  ("stars", :int),
  (
    "address",
    :record([("street", :text), ("city", :text), ("postcode", :text), ("country", :text)]),
  ),
  ("description", :text),
  ("amenities", :list(:text)),
  ("photos", :list(photo)),
  ("rooms", :list(room)),
  ("reviews", :list(review)),
  ("supplier", :record([("name", :text), ("email", :text), ("commission", :float)])),
]
