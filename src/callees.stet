// Works out which closure a variable stands for, at each of its uses in an algorithm's steps.
import ./clauses { Clause }
import ./flow { Flow }
import ./paths { Variable }
import ./signature { Arity }

// A token in a step's wording.
pub data Site { step: Size, position: Size }

// For each use of a variable that may stand for closures, what each of them takes.
pub type Callees = Map<Site, List<Arity>>

// What a definition gives a variable. A closure whose parameters can't be read is `uncounted` too.
type Value = closure(Arity) | uncounted

// `parameters` are the algorithm's.
pub fn find(graph: Flow, parameters: Set<Text>) -> Callees {
  var callees: Callees = Map()
  if not graph.clauses.any(clause => clause.names_closure) { return callees }

  values = possible_values(graph.clauses, parameters)
  for clause in graph.clauses {
    for use in clause.uses {
      possible = values.get(clause.variable(use.text)) else continue
      if possible.size == 1 and possible.keys() is [:closure(arity)] {
        callees[Site { step: clause.step, position: use.position }] = [arity]
      }
    }
  }

  callees
}

// All that each variable is ever given. A captured one has the values of the one outside, too.
fn possible_values(outline: [Clause], parameters: Set<Text>) -> Map<Variable, Set<Value>> {
  var values = Map<Variable, Set<Value>>()
  for name in parameters {
    _ = values.get_or_insert(Variable { name }, Set()).add(:uncounted)
  }

  for at, clause in outline {
    names = if clause.kind is :closure(closure) {
      closure.parameters
    } else {
      clause.defined_names()
    }

    for name in names {
      _ = values.get_or_insert(clause.variable(name), Set()).add(value_of(outline, at))
    }
  }

  for at, clause in outline {
    :closure(closure) = clause.kind else continue
    for name in closure.inherited() {
      // The clause before a closure's start is in the step that makes it.
      outer = copy (values.get(outline[at - 1].variable(name)) else continue)
      values.get_or_insert(clause.variable(name), Set()).add_all(outer)
    }
  }

  values
}

// What the clause at `at` gives the names that it defines.
fn value_of(outline: [Clause], at: Size) -> Value {
  if outline[at].names_closure
      and outline[flow.start_of_closure(outline, at)].kind is :closure(closure)
      and closure.arity is some(arity) {
    return :closure(arity)
  }

  :uncounted
}
