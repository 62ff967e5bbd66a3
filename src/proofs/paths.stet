// Why a path's links mean what its words do.

part of path

// Whether the words are those of the links from `first` on.
spec fn spell(words: [[u8]], is_deep: Bool, links: [Link], first: Int) -> Bool {
  decreases words.size

  if words.size == 0 { return first == links.size }
  if words[0] == "**" { return spell(words[1..], true, links, first) }
  0 <= first < links.size
    and links[first].is_deep == is_deep
    and links[first].step.is_spelled(words[0])
    and spell(words[1..], false, links, first + 1)
}

// `covers`, for the links from `first` on.
pub spec fn links_cover(links: [Link], first: Int, shape: Shape, place: Place) -> Bool {
  if not (0 <= first < links.size) { return true }
  :inside(slot, rest) = place else return false
  inner = shape.of_slot(slot)
  shape.is_table()
    and ((links[first].step.names(shape, slot) and links_cover(links, first + 1, inner, rest))
      or (links[first].is_deep and links_cover(links, first, inner, rest)))
}

pub proof fn parsing_keeps_meaning(path: Str, links: [Link], root: Shape) {
  require spell(words_of(path), false, links, 0), root.is_well_named()
  claim every place: Place {
    links_cover(links, 0, root, place) == covers(path, root, place)
  } by {
    links_match_words(words_of(path), false, links, 0, root, place)
  }
}

proof fn links_match_words(
  words: [[u8]],
  is_deep: Bool,
  links: [Link],
  first: Int,
  shape: Shape,
  place: Place,
) {
  require spell(words, is_deep, links, first), shape.is_well_named()
  decreases (words.size, place.depth())
  claim links_cover(links, first, shape, place) == words_cover(words, is_deep, shape, place)

  if words.size == 0 { return }
  if words[0] == "**" {
    links_match_words(words[1..], true, links, first, shape, place)
  } else if place is :inside(slot, rest) {
    links_match_words(words[1..], false, links, first + 1, shape.of_slot(slot), rest)
    links_match_words(words, is_deep, links, first, shape.of_slot(slot), rest)
  }
}

// In a valid listing, the field that a path names can be reached, and is valid unless it's absent.
pub proof fn leads_to_valid(path: Str, root: Shape, listing: [u8], place: Place) {
  claim if leads_to(path, root, place) and is_valid(root, listing) {
    is_readable(root, listing, place)
  }

  words_lead_to_valid(path.bytes.parts('.'), root, listing, place)
}

spec fn is_readable(shape: Shape, value: [u8], place: Place) -> Bool {
  found = value_at(value, place)
  is_way_open(value, place) and (found.size == 0 or is_valid(shape_at(shape, place), found))
}

proof fn words_lead_to_valid(words: [[u8]], shape: Shape, value: [u8], place: Place) {
  decreases place.depth()
  claim if words_lead_to(words, shape, place) and is_valid(shape, value) {
    is_readable(shape, value, place)
  }

  if words.size > 0 and place is :inside(slot, rest) {
    format.holds_nothing(field(value, slot), rest)
    words_lead_to_valid(words[1..], shape.of_slot(slot), field(value, slot), rest)
  }
}

// A path that covers a place covers everything in it.
pub proof fn covers_inside(path: Str, root: Shape, place: Place, further: Place) {
  claim if covers(path, root, place) { reaches(path, root, place.then(further)) }

  words_cover_inside(words_of(path), false, root, place, further)
}

proof fn words_cover_inside(
  words: [[u8]],
  is_deep: Bool,
  shape: Shape,
  place: Place,
  further: Place,
) {
  decreases (words.size, place.depth())
  claim if words_cover(words, is_deep, shape, place) {
    words_cover(words, is_deep, shape, place.then(further))
  }

  if words.size == 0 { return }
  if words[0] == "**" {
    words_cover_inside(words[1..], true, shape, place, further)
  } else if place is :inside(slot, rest) {
    words_cover_inside(words[1..], false, shape.of_slot(slot), rest, further)
    words_cover_inside(words, true, shape.of_slot(slot), rest, further)
  }
}
