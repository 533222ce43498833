part of preacher

spec fn say_the_same(lanes: [Lane], others: [Lane]) -> Bool {
  lanes.size == others.size and every id, lane in lanes {
    lane.words == others[id].words and lane.is_cut_short == others[id].is_cut_short
  }
}

// Whether a sermon has kept to its limit so far, and the limit knows all that it has said.
spec fn is_limited(
  words: [u32],
  is_cut_short: Bool,
  limit: Limit,
  text: [u32],
  given: Int,
) -> Bool {
  opaque
  limit.is_of(words)
    and limit.is_for(text)
    and plain.keeps_to(text, words, given, limit.max_quote)
    and (not is_cut_short or plain.are_all_barred(text, words, limit.max_quote, 0))
}

spec fn are_limited(
  lanes: [Lane],
  limits: [Limit],
  text: [u32],
  given: Int,
  max_quote: MaxQuote?,
) -> Bool {
  most = max_quote else return limits.size == 0
  limits.size == lanes.size and every id, lane in lanes {
    limits[id].max_quote == most
      and is_limited(lane.words, lane.is_cut_short, limits[id], text, given)
  }
}

proof fn one_more_keeps_to(text: [u32], words: [u32], next: u32, max_quote: Int) {
  claim every given: Int {
    if plain.keeps_to(text, words, given, max_quote)
        and not plain.is_barred(text, words, max_quote, next) {
      plain.keeps_to(text, words + [next], given, max_quote)
    }
  }
}
