// Shows that setting phrases aside hides no unclear punctuation, and leaves a plain list alone.

part of acreage

// Says whether these tokens are of the kinds that a phrase has, with no doubled comma.
spec fn is_phrasing(given: [Token], start: Int, end: Int) -> Bool {
  start <= end and every at in start..end {
    kind_at(given, at) is :conjunction | :word(_) | :digits(_) | :period | :less
      or (kind_at(given, at) is :comma and kind_at(given, at - 1) is not :comma)
  }
}

spec fn may_be_phrase(given: [Token], start: Int, end: Int) -> Bool {
  0 <= start < end < given.size
    and is_phrasing(given, start, end)
    and kind_at(given, end - 1) is :word("acres") | :less
}

proof fn cutting_hides_nothing(given: [Token], start: Int, end: Int) {
  require may_be_phrase(given, start, end)

  spec cut = given[..start] + given[end..]
  claim if unclear.is_anywhere_in(given) { unclear.is_anywhere_in(cut) }

  prove every at in end + 1..given.size {
    if unclear.is_just_before(given, at) { unclear.is_just_before(cut, at - (end - start)) }
  }
}

spec fn lacks_containing(given: [Token], start: Int, end: Int) -> Bool {
  every at in start..end { kind_at(given, at) is not :word("containing") }
}

proof fn plain_lists_state_nothing(given: [Token], at: Int) {
  require tokens.end_once(given)
  decreases max(0, given.size - at)
  claim if plain.list_at(given, at) is not none { lacks_containing(given, at, given.size) }

  if plain.tract_at(given, at) is some(first) {
    plain_chains_state_nothing(given, at)
    plain_chains_state_nothing(given, at + 1)
    plain_lists_state_nothing(given, first.end + 1)
  }
}

proof fn plain_chains_state_nothing(given: [Token], at: Int) {
  decreases max(0, given.size - at)
  claim if plain.chain_at(given, at) is some(chain) { lacks_containing(given, at, chain.end) }

  if plain.part_at(given, at) is some((_, end)) {
    plain_chains_state_nothing(given, end)
    plain_chains_state_nothing(given, end + 1)
    plain_chains_state_nothing(given, end + 2)
  }
}
