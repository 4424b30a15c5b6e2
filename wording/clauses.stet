// What a description means, once it's parsed: the land that it grants, less what it excepts.

import /land/ground { Ground, named_in }
import /land/survey { Spot, Tract }
import ./flag { Flag, Span }

// What stands between two semicolons. Its exceptions come out of its own grants, or if it has
// none, out of all the clauses before it.
pub data Clause { grants: List<Tract>, exceptions: List<Exception>, span: Span }

pub data Exception { tract: Tract, span: Span }

spec fn is_excepted(exceptions: [Exception], spot: Spot) -> Bool {
  any exception in exceptions { exception.tract.holds(spot) }
}

// Each clause adds its grants to what came before, and then takes out its exceptions.
pub spec fn describe(clauses: [Clause], spot: Spot) -> Bool {
  claim if result {
    any clause in clauses { named_in(clause.grants, spot) }
  }

  last = clauses.last() else return false
  is_granted = describe(clauses[..clauses.size - 1], spot) or named_in(last.grants, spot)
  is_granted and not is_excepted(last.exceptions, spot)
}

// Excepted land is never held, unless a later clause grants it again.
pub proof fn excepted_land_stays_out(clauses: [Clause], at: Int, spot: Spot) {
  require 0 <= at < clauses.size, is_excepted(clauses[at].exceptions, spot)
  require every later in at + 1..clauses.size { not named_in(clauses[later].grants, spot) }
  claim not describe(clauses, spot)
}

// Says whether every granted tract has a township, or if `are_named` is false, whether none has.
pub spec fn townships_agree(clauses: [Clause], are_named: Bool) -> Bool {
  every clause in clauses {
    every tract in clause.grants { (tract.section.township is not none) == are_named }
  }
}

pub fn ground_of(clauses: [Clause]) -> Ground fails Flag {
  claim if succeeds {
    every spot: Spot { result.holds(spot) == describe(clauses, spot) }
  }

  claim if every clause in clauses { clause.exceptions.size == 0 } { succeeds }

  var ground = Ground()
  for at, clause in clauses {
    if clause.grants.is_empty() {
      ground = less(ground, clause.exceptions)
      continue
    }

    // In "A less B; C", a C that adds nothing was probably meant as a second exception.
    granted = Ground.of(clause.grants)
    follows_exception = at > 0 and not clauses[at - 1].exceptions.is_empty()
    if follows_exception and granted.is_inside(ground) {
      fail Flag { problem: :unclear_after_exception, span: clause.span }
    }

    check_reach(clause, ground)
    ground.add_all(less(granted, clause.exceptions))
  }

  ground
}

// Flags the exceptions that might be meant for just one of the tracts before them.
fn check_reach(clause: Clause, earlier: Ground) fails Flag {
  claim if succeeds {
    every spot: Spot {
      not (earlier.holds(spot) and is_excepted(clause.exceptions, spot))
    }
  }

  claim if clause.exceptions.size == 0 { succeeds }

  for exception in clause.exceptions {
    // In "N/2; E/2 less NE/4", the N/2 may or may not lose its NE/4 too.
    if Ground.of([exception.tract]).overlaps(earlier) {
      fail Flag { problem: :unclear_reach, span: exception.span }
    }

    // "NE/4, SW/4 less NE/4" probably means the NE/4 of the SW/4.
    hole = exception.tract
    if clause.grants.any(
      grant => grant.section == hole.section and grant.rect.is_inside(hole.rect)
    ) {
      fail Flag { problem: :nothing_left, span: exception.span }
    }
  }
}

fn less(take granted: Ground, exceptions: [Exception]) -> Ground fails Flag {
  claim if succeeds {
    every spot: Spot {
      result.holds(spot) == ((old granted).holds(spot) and not is_excepted(exceptions, spot))
    }
  }

  claim if exceptions.size == 0 { succeeds }

  for exception in exceptions {
    // An exception that isn't all there to be taken out may mean something else. In "NE/4 less
    // N/2" it's probably the quarter's north half, and in "N/2 less NE/4, SW/4" it may be added.
    hole = Ground.of([exception.tract])
    if not hole.is_inside(granted) {
      fail Flag { problem: :exception_outside, span: exception.span }
    }

    granted = granted.without(hole)
    if granted.is_empty() { fail Flag { problem: :nothing_left, span: exception.span } }
  }

  granted
}
