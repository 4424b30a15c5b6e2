// The states that the proof about unclear punctuation speaks of. Each phrase that's read takes the
// reader from one clear position to another, so none that's unclear is ever passed.

part of reader

spec fn Reader.was_clear(self) -> Bool {
  every at in 0..@at { not unclear.is_just_before(@tokens, at) }
}

// Says whether there's no unclear punctuation so far, and no fraction is half read.
pub spec fn Reader.is_clear(self) -> Bool {
  @was_clear() and not unclear.is_just_before(@tokens, @at) and @peek(-1) is not :slash
}

// After a comma, a second one or the end is left for the next tract to be flagged at.
pub spec fn Reader.is_clear_or_stuck(self) -> Bool { @is_clear() or @peek(0) is :comma | :end }

// After a part or a lot, only a line break is still to be checked.
pub spec fn Reader.is_after_part(self) -> Bool {
  @was_clear() and @peek(-1) is :corner(_) | :half | :quarter | :digits(_) | :spelled(_) | :close
}

// After a section or a township, a colon or a period isn't between two parts.
pub spec fn Reader.is_after_place(self) -> Bool {
  @is_clear() and not unclear.ends_part(@tokens, @at - 1)
}

// A number may end a place or a lot.
pub spec fn Reader.is_after_number(self) -> Bool { @is_after_place() and @is_after_part() }
