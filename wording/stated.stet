// Checks the acreages that a description states against its land.

import /land/ground { Ground, named_in }
import /land/survey { Spot }
import ./acreage { AcreagePhrase }
import ./clauses { Clause, StatedAcreage, describe }
import ./flag { Flag }

// Says whether it's the right verdict on a stated acreage of the clause at `at`, that its figure is
// near the acreage of the tract before it, of its clause's land up to there, or if it's last, of
// the whole.
pub spec fn is_verdict(parsed: [Clause], at: Int, stated: StatedAcreage, is_near: Bool) -> Bool {
  0 <= at < parsed.size and any tract: Ground {
    any so_far: Int {
      any whole: Ground {
        (every spot: Spot { tract.holds(spot) == named_in(stated.tracts, spot) })
          and is_area_after(parsed[..at], parsed[at], stated.count, so_far)
          and is_land_of(parsed, whole)
          and is_near == is_near_any(stated.phrase, tract.cell_count(), so_far, whole.cell_count())
      }
    }
  }
}

spec fn is_near_any(phrase: AcreagePhrase, tract: Int, so_far: Int, whole: Int) -> Bool {
  phrase.figure.is_near(tract)
    or phrase.figure.is_near(so_far)
    or (phrase.comes_last and phrase.figure.is_near(whole))
}

spec fn is_land_of(parsed: [Clause], land: Ground) -> Bool {
  every spot: Spot { land.holds(spot) == describe(parsed, spot) }
}

spec fn is_land_after(earlier: [Clause], clause: Clause, count: Int, land: Ground) -> Bool {
  every spot: Spot { land.holds(spot) == clause.holds_after(count, earlier, spot) }
}

spec fn is_area_after(earlier: [Clause], clause: Clause, count: Int, area: Int) -> Bool {
  any land: Ground {
    is_land_after(earlier, clause, count, land) and land.cell_count() == area
  }
}

pub spec fn all_agree(parsed: [Clause]) -> Bool {
  every at, clause in parsed {
    every stated in clause.acreages { is_verdict(parsed, at, stated, is_near: true) }
  }
}

// `whole` is the land that the clauses describe.
pub fn check(parsed: [Clause], whole: Ground) fails Flag {
  proved require clauses.are_clear(parsed) and is_land_of(parsed, whole)
  claim if succeeds { all_agree(parsed) }
  claim if fails flag {
    any at, clause in parsed {
      any stated in clause.acreages {
        is_verdict(parsed, at, stated, is_near: false)
          and flag == Flag { problem: :acreage_differs, span: stated.phrase.span }
      }
    }
  }

  if parsed.all(clause => clause.acreages.is_empty()) { return }

  whole_area = whole.area()
  var held = Ground()
  for at, clause in parsed {
    areas = add_clause(edit held, clause, parsed[..at])
    for stated in clause.acreages {
      so_far = areas.get(stated.count) else panic("an acreage counts only its clause's tracts")
      if not agrees(stated, so_far, whole_area) { fail stated.phrase.flag(:acreage_differs) }
    }
  }
}

fn agrees(stated: StatedAcreage, so_far: Int, whole_area: Int) -> Bool {
  figure = stated.phrase.figure
  figure.agrees_with(Ground.of(stated.tracts).area())
    or figure.agrees_with(so_far)
    or (stated.phrase.comes_last and figure.agrees_with(whole_area))
}

// Applies a clause to the land of those before it. Returns the area of the clause's own land before
// its first tract, and after each one. Only the claims use `earlier`.
fn add_clause(edit held: Ground, clause: Clause, earlier: [Clause]) -> List<Int> {
  proved require is_land_of(earlier, held) and clauses.is_clear_after(earlier, clause)
  claim is_land_of(earlier + [clause], held)
  claim every count, area in result { is_area_after(earlier, clause, count, area) }

  if clause.grants.is_empty() { return apply_tracts(edit held, clause, earlier) }

  var own = Ground()
  areas = apply_tracts(edit own, clause, earlier)
  held.add_all(own)
  areas
}

fn apply_tracts(edit land: Ground, clause: Clause, earlier: [Clause]) -> List<Int> {
  proved require is_land_after(earlier, clause, 0, land)
  claim is_land_after(earlier, clause, clause.grants.size + clause.exceptions.size, land)
  claim every count, cells in result { is_area_after(earlier, clause, count, cells) }

  var area = land.area()
  var areas: List<Int> = [area]
  for at, tract in clause.grants {
    invariant areas.size == at + 1 and is_land_after(earlier, clause, at, land)
    invariant every count, cells in areas { is_area_after(earlier, clause, count, cells) }
    invariant area == land.cell_count()

    land.add_counting(tract, edit area)
    areas.push(area)
  }

  for at, exception in clause.exceptions {
    invariant areas.size == clause.grants.size + at + 1
    invariant is_land_after(earlier, clause, clause.grants.size + at, land)
    invariant every count, cells in areas { is_area_after(earlier, clause, count, cells) }

    land = land.without(Ground.of([exception.tract]))
    areas.push(land.area())
  }

  areas
}
