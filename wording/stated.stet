// Checks the acreages that a description states against its land.

import /land/ground { Ground }
import ./clauses { Clause }
import ./flag { Flag }

pub fn check(parsed: [Clause]) fails Flag {
  for clause in parsed {
    for statement in clause.statements {
      acreage = statement.acreage
      if not acreage.figure.agrees_with(Ground.of(statement.tracts).area()) {
        fail acreage.flag(:acreage_differs)
      }
    }
  }
}
