// Works out which closure a variable stands for, at each of its uses in an algorithm's steps.
import ./assignments
import ./clauses { Clause }
import ./flow { Flow }
import ./links { Links }
import ./paths { Variable }
import ./signature { Arity }

// A token in a step's wording.
pub data Site { step: Size, position: Size }

// For each use of a variable that may stand for closures, what each of them takes.
pub type Callees = Map<Site, List<Arity>>

// What a definition gives a variable. A closure whose parameters can't be read is `uncounted` too.
type Value = closure(Arity) | uncounted

// A Set counts as a Let would in its place, so an algorithm that has one gets a second graph here.
pub fn find(links: Links, graph: Flow) -> Callees {
  if not graph.clauses.any(clause => clause.makes_closure) { return Map() }
  parameters = links.signature(graph.section).parameters
  with_lets = assignments.as_lets(links.sections[graph.section].steps)
    else return find_by_lets(graph, parameters)
  find_by_lets(flow.build_from(links, graph.section, with_lets), parameters)
}

// `parameters` are the algorithm's.
fn find_by_lets(graph: Flow, parameters: Set<Text>) -> Callees {
  var callees: Callees = Map()
  if not graph.clauses.any(clause => clause.names_closure) { return callees }

  values = possible_values(graph.clauses, parameters)
  var changing = Set<Text>()  // Where these are used, the value depends on the path.
  for clause in graph.clauses {
    for use in clause.uses {
      possible = values.get(clause.variable(use.text)) else continue
      if possible.size > 1 {
        _ = changing.add(use.text)
      } else if possible.keys() is [:closure(arity)] {
        callees[Site { step: clause.step, position: use.position }] = [arity]
      }
    }
  }

  for (name, arity), lets in reachable_lets(graph, changing) {
    for at in follow(graph, name, lets) {
      clause = graph.clauses[at]
      for use in clause.uses {
        if use.text != name { continue }
        site = Site { step: clause.step, position: use.position }
        callees.get_or_insert(site, []).push(arity)
      }
    }
  }

  callees
}

// All that each variable is ever given. A captured one has the values of the one outside, too.
fn possible_values(outline: [Clause], parameters: Set<Text>) -> Map<Variable, Set<Value>> {
  var values = Map<Variable, Set<Value>>()
  for name in parameters {
    _ = values.get_or_insert(Variable { name }, Set()).add(:uncounted)
  }

  for at, clause in outline {
    for name in clause.own_names() {
      _ = values.get_or_insert(clause.variable(name), Set()).add(value_of(outline, at))
    }
  }

  for at, clause in outline {
    :closure(closure) = clause.kind else continue
    for name in closure.captures {
      // The clause before a closure's start is in the step that makes it.
      outer = copy (values.get(outline[at - 1].variable(name)) else continue)
      values.get_or_insert(clause.variable(name), Set()).add_all(outer)
    }
  }

  values
}

// What the clause at `at` gives the names that it defines.
fn value_of(outline: [Clause], at: Size) -> Value {
  if outline[at].names_closure
      and outline[flow.start_of_closure(outline, at)].kind is :closure(closure)
      and closure.arity is some(arity) {
    return :closure(arity)
  }

  :uncounted
}

// The Lets that can be reached and make one of `names` a closure, by that name and what it takes.
fn reachable_lets(graph: Flow, names: Set<Text>) -> Map<(Text, Arity), List<Size>> {
  var lets = Map<(Text, Arity), List<Size>>()
  reached = paths.reached(graph.nodes, none)
  for at, clause in graph.clauses {
    :closure(arity) = value_of(graph.clauses, at) else continue
    name = clause.own_names()[0]
    if reached[at] and names.has(name) { lets.get_or_insert((name, arity), []).push(at) }
  }

  lets
}

// The clauses that can begin while `name` still has the value that one of `lets` gave it.
fn follow(graph: Flow, name: Text, lets: [Size]) -> List<Size> {
  // A closure is made before its Let takes effect, so it never captures itself.
  var pending =
    lets.flat_map(at => graph.nodes[at].next).filter(next => not is_start_of_closure(graph, next))
  var seen = List.filled(graph.clauses.size, false), found = List<Size>()
  while pending.pop() is some(at) {
    decreases (seen.count(is_seen => not is_seen), pending.size)

    if at == graph.clauses.size or seen[at] { continue }
    seen[at] = true
    found.push(at)
    is_kept = keeps(graph.clauses[at], name)
    for next in graph.nodes[at].next {
      if is_kept or is_start_of_closure(graph, next) { pending.push(next) }
    }
  }

  found
}

fn is_start_of_closure(graph: Flow, node: Size) -> Bool {
  graph.clauses.get(node) is some(clause) and clause.kind is :closure(_)
}

// Whether a name stands for the same thing after a clause as before it.
fn keeps(clause: Clause, name: Text) -> Bool {
  if clause.kind is :closure(closure) { return closure.captures.has(name) }
  not clause.own_names().has(name)
}
