import /land/rect { Part }
import /land/survey { Section }

const nowhere = Span { start: 0, end: 0 }

fn tract(parts: [Part]) -> Tract {
  Tract {
    section: Section { township: none, number: 12 },
    rect: rect.of_parts(parts) else panic("too small"),
  }
}

fn clause(grants: [Part], exceptions: [Part] = []) -> Clause {
  Clause {
    grants: grants.map(part => tract([part])),
    exceptions: exceptions.map(part => Exception { tract: tract([part]), span: nowhere }),
    span: nowhere,
  }
}

fn acres_left(clauses: [Clause]) -> Text {
  ground_of(clauses).acres().text() catch flag { flag.problem.name }
}

test "an exception that stands alone comes out of every clause before it" {
  expect acres_left([clause([:north]), clause([:east], [:northeast])]) == "unclear_reach"
  expect acres_left([clause([:north]), clause([:east]), clause([], [:northeast])]) == "320"
}

test "a later clause may grant what an earlier one excepted" {
  expect acres_left([clause([:north], [:northeast]), clause([:east])]) == "480"
}

test "exceptions that may mean something else are flagged" {
  expect acres_left([clause([:east], [:north])]) == "exception_outside"
  expect acres_left([clause([:northeast, :southwest], [:northeast])]) == "nothing_left"
  expect acres_left([clause([:north], [:northeast, :southwest])]) == "exception_outside"
  expect acres_left([clause([:north], [:northeast, :northeast])]) == "exception_outside"
  expect acres_left([clause([:north], [:northeast, :northwest])]) == "nothing_left"
  expect acres_left([clause([:north], [:northeast]), clause([:northwest])])
    == "unclear_after_exception"
}
