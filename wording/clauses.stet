// What a description means, once it's parsed: the land that it grants, less what it excepts.

import /land/ground { Ground, named_in }
import /land/survey { Spot, Tract }
import ./acreage { AcreagePhrase }
import ./flag { Flag, Span }

// A list of grants, and the exceptions after them. It ends at a semicolon, at a heading, or at a
// line break after a finished tract. Its exceptions come out of its own grants, or if it has none,
// out of all the clauses before it.
pub data Clause {
  grants: List<Tract>,
  exceptions: List<Exception>,
  span: Span,
  // The first two of its tracts that have only a comma between their parts, as in "NE, SW".
  comma_pair: Span? = none,
  acreages: List<StatedAcreage> = [],
}

pub data Exception { tract: Tract, span: Span }

// An acreage that a clause states. `tracts` has the tract just before it, which may be several lots
// or be in several sections. `count` is how many of the clause's grants and exceptions come before
// it.
pub data StatedAcreage { phrase: AcreagePhrase, tracts: List<Tract>, count: Size }

spec fn is_excepted(exceptions: [Exception], spot: Spot) -> Bool {
  any exception in exceptions { exception.tract.holds(spot) }
}

// Each clause adds its grants to what came before, and then takes out its exceptions.
pub spec fn describe(clauses: [Clause], spot: Spot) -> Bool {
  claim if result {
    any clause in clauses { named_in(clause.grants, spot) }
  }

  last = clauses.last() else return false
  is_granted = describe(clauses[..clauses.size - 1], spot) or named_in(last.grants, spot)
  is_granted and not is_excepted(last.exceptions, spot)
}

// Says whether the spot is in the clause's land, once so many of its grants and exceptions are
// read.
pub spec fn Clause.holds_after(self, count: Int, earlier: [Clause], spot: Spot) -> Bool {
  is_granted = if @grants.size == 0 {
    describe(earlier, spot)
  } else {
    any at, tract in @grants { at < count and tract.holds(spot) }
  }

  is_granted and not any at, exception in @exceptions {
    @grants.size + at < count and exception.tract.holds(spot)
  }
}

// Excepted land is never held, unless a later clause grants it again.
pub proof fn excepted_land_stays_out(clauses: [Clause], at: Int, spot: Spot) {
  require 0 <= at < clauses.size, is_excepted(clauses[at].exceptions, spot)
  require every later in at + 1..clauses.size { not named_in(clauses[later].grants, spot) }
  claim not describe(clauses, spot)
}

// Says whether every granted tract has a township, or if `are_named` is false, whether none has.
pub spec fn townships_agree(clauses: [Clause], are_named: Bool) -> Bool {
  every clause in clauses {
    every tract in clause.grants { (tract.section.township is not none) == are_named }
  }
}

// Says whether each exception can only mean one thing.
pub spec fn are_clear(clauses: [Clause]) -> Bool {
  every at, clause in clauses { is_clear_after(clauses[..at], clause) }
}

pub spec fn is_clear_after(earlier: [Clause], clause: Clause) -> Bool {
  follows_exception = earlier.last() is some(last) and last.exceptions.size > 0
  adds_land = any spot: Spot {
    named_in(clause.grants, spot) and not describe(earlier, spot)
  }

  reaches_earlier = any spot: Spot {
    is_excepted(clause.exceptions, spot) and describe(earlier, spot)
  }

  is_inside = every spot: Spot {
    if is_excepted(clause.exceptions, spot) { is_source(earlier, clause, spot) }
  }

  leaves_land = any spot: Spot {
    is_source(earlier, clause, spot) and not is_excepted(clause.exceptions, spot)
  }

  fits = clause.exceptions.size == 0 or (is_inside and leaves_land and are_apart(clause.exceptions))
  if clause.grants.size == 0 { return fits }
  fits
    and not reaches_earlier
    and not takes_a_whole_tract(clause)
    and (adds_land or not follows_exception)
}

// Says whether the spot is in the land that the clause's exceptions come out of.
spec fn is_source(earlier: [Clause], clause: Clause, spot: Spot) -> Bool {
  if clause.grants.size == 0 { describe(earlier, spot) } else { named_in(clause.grants, spot) }
}

spec fn are_apart(exceptions: [Exception]) -> Bool {
  every at, exception in exceptions {
    every spot: Spot {
      not (exception.tract.holds(spot) and is_excepted(exceptions[..at], spot))
    }
  }
}

spec fn takes_a_whole_tract(clause: Clause) -> Bool {
  any exception in clause.exceptions {
    any grant in clause.grants {
      grant.section == exception.tract.section and grant.rect.is_inside(exception.tract.rect)
    }
  }
}

pub fn ground_of(clauses: [Clause]) -> Ground fails Flag {
  claim if succeeds {
    every spot: Spot { result.holds(spot) == describe(clauses, spot) }
  }

  claim succeeds == are_clear(clauses)
  claim if every clause in clauses { clause.exceptions.size == 0 } { succeeds }
  claim if succeeds and any clause in clauses { clause.grants.size > 0 } {
    any spot: Spot { result.holds(spot) }
  }

  var ground = Ground()
  for at, clause in clauses {
    if clause.grants.is_empty() {
      ground = less(ground, clause.exceptions)
      continue
    }

    // In "A less B; C", a C that adds nothing was probably meant as a second exception.
    granted = Ground.of(clause.grants)
    follows_exception = at > 0 and not clauses[at - 1].exceptions.is_empty()
    if follows_exception and granted.is_inside(ground) {
      fail Flag { problem: :unclear_after_exception, span: clause.span }
    }

    check_reach(clause, ground)
    ground.add_all(less(granted, clause.exceptions))
  }

  ground
}

// Flags the exceptions that might be meant for just one of the tracts before them.
fn check_reach(clause: Clause, earlier: Ground) fails Flag {
  claim fails
    == (takes_a_whole_tract(clause)
      or any spot: Spot { earlier.holds(spot) and is_excepted(clause.exceptions, spot) })

  for exception in clause.exceptions {
    // In "N/2; E/2 less NE/4", the N/2 may or may not lose its NE/4 too.
    if Ground.of([exception.tract]).overlaps(earlier) {
      fail Flag { problem: :unclear_reach, span: exception.span }
    }

    // "NE/4, SW/4 less NE/4" probably means the NE/4 of the SW/4.
    hole = exception.tract
    if clause.grants.any(
      grant => grant.section == hole.section and grant.rect.is_inside(hole.rect)
    ) {
      fail Flag { problem: :nothing_left, span: exception.span }
    }
  }
}

fn less(take granted: Ground, exceptions: [Exception]) -> Ground fails Flag {
  claim if succeeds {
    every spot: Spot {
      result.holds(spot) == ((old granted).holds(spot) and not is_excepted(exceptions, spot))
    }
  }

  spec is_inside = every spot: Spot {
    if is_excepted(exceptions, spot) { (old granted).holds(spot) }
  }

  spec leaves_land = any spot: Spot {
    (old granted).holds(spot) and not is_excepted(exceptions, spot)
  }

  claim succeeds == (exceptions.size == 0 or (is_inside and leaves_land and are_apart(exceptions)))

  for exception in exceptions {
    // An exception that isn't all there to be taken out may mean something else. In "NE/4 less
    // N/2" it's probably the quarter's north half, and in "N/2 less NE/4, SW/4" it may be added.
    hole = Ground.of([exception.tract])
    if not hole.is_inside(granted) {
      fail Flag { problem: :exception_outside, span: exception.span }
    }

    granted = granted.without(hole)
    if granted.is_empty() { fail Flag { problem: :nothing_left, span: exception.span } }
  }

  granted
}
