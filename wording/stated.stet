// Checks the acreages that a description states against its land.

import /land/ground { Ground }
import ./clauses { Clause, Statement }
import ./flag { Flag }

// `whole` is the land that the clauses describe.
pub fn check(parsed: [Clause], whole: Ground) fails Flag {
  claim if every clause in parsed { clause.statements.size == 0 } { succeeds }

  if parsed.all(clause => clause.statements.is_empty()) { return }

  whole_area = whole.area()
  var held = Ground()
  for clause in parsed {
    areas = add_clause(edit held, clause)
    for statement in clause.statements {
      so_far = areas.get(statement.count) else panic("a statement counts only its clause's tracts")
      if not agrees(statement, so_far, whole_area) { fail statement.acreage.flag(:acreage_differs) }
    }
  }
}

fn agrees(statement: Statement, so_far: Int, whole_area: Int) -> Bool {
  figure = statement.acreage.figure
  figure.agrees_with(Ground.of(statement.tracts).area())
    or figure.agrees_with(so_far)
    or (statement.acreage.comes_last and figure.agrees_with(whole_area))
}

// Applies a clause to the land of those before it. Returns the area of the clause's own land before
// its first tract, and after each one.
fn add_clause(edit held: Ground, clause: Clause) -> List<Int> {
  if clause.grants.is_empty() { return apply_tracts(edit held, clause) }

  var own = Ground()
  areas = apply_tracts(edit own, clause)
  held.add_all(own)
  areas
}

fn apply_tracts(edit land: Ground, clause: Clause) -> List<Int> {
  var area = land.area()
  var areas: List<Int> = [area]
  for tract in clause.grants {
    land.add_counting(tract, edit area)
    areas.push(area)
  }

  for exception in clause.exceptions {
    land = land.without(Ground.of([exception.tract]))
    areas.push(land.area())
  }

  areas
}
