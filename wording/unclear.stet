// The punctuation that must always be flagged, wherever it is in a description. None of this runs,
// and it must not call the parser, which is checked against it.

import ./tokens { Token, kind_at, leads_to_part }

pub spec fn is_anywhere_in(tokens: [Token]) -> Bool {
  any at in 0..tokens.size { is_just_before(tokens, at) }
}

pub spec fn is_just_before(tokens: [Token], at: Int) -> Bool {
  is_part_next = leads_to_part(tokens, at)
  match kind_at(tokens, at - 1) {
    // "NE/4 + SW/4"
    :other_mark => true
    // "NE/4,, SW/4" and "NE/4 Sec 12,"
    :comma => kind_at(tokens, at) is :comma | :end
    // "NE/4, of the SW/4"
    :of => is_part_next and kind_at(tokens, at - 2) is :comma
    // "NE/4. SW/4" and "NE-NE-SW"
    :period | :dash | :slash | :colon => is_part_next and ends_part(tokens, at - 2)
    // "All" and a part, or two parts, with only a line break between them
    :all => is_part_next and tokens[at].starts_line
    else => is_part_next and ends_part(tokens, at - 1) and tokens[at].starts_line
  }
}

// This leaves out the 2 of "S2", since the township "T15S2-W" has the same tokens.
pub spec fn ends_part(tokens: [Token], at: Int) -> Bool {
  match kind_at(tokens, at) {
    :corner(_) | :half | :quarter => true
    :digits(_) => kind_at(tokens, at - 1) is :slash
    else => false
  }
}
