// Finds the variables that an algorithm uses where they may not be defined.
import ./document { Place }
import ./flow { Flow }
import ./links { Links }
import ./marks { Token, has_variable }
import ./paths { Variable }
import ./warnings { Finding, Warning }

// `node` is none for a use in the algorithm's description, which is on no path.
type Use { line: Int, node: Size? }

pub spec fn is_never_defined(graph: Flow, variable: Variable) -> Bool {
  every node in graph.nodes { not node.defines.has(variable) }
}

spec fn is_use(graph: Flow, at: Int, variable: Variable) -> Bool {
  0 <= at < graph.clauses.size
    and graph.clauses[at].closure == variable.closure
    and has_variable(graph.clauses[at].uses, variable.name)
}

// Whether a clause uses a variable that some path to it leaves undefined, or that nothing defines.
spec fn is_faulty_use(graph: Flow, at: Int, variable: Variable) -> Bool {
  is_use(graph, at, variable)
    and (is_never_defined(graph, variable) or paths.has_path(graph.nodes, variable, at))
}

pub spec fn warns_of(warning: Warning, section: Int, step: Int, name: Text) -> Bool {
  warning.place.section == section
    and warning.place.step == step
    and is_about(warning.finding, name)
}

spec fn is_about(finding: Finding, name: Text) -> Bool {
  finding is :never_defined(named) | :sometimes_undefined(named) | :not_captured(named, _)
    and named == name
}

// A step is warned about a variable exactly when one of its clauses may use it undefined, and it
// isn't a parameter of the algorithm that's used outside any closure.
pub spec fn reports_undefined(warnings: [Warning], graph: Flow, parameters: Set<Text>) -> Bool {
  every step: Size, name: Text {
    (any warning in warnings { warns_of(warning, graph.section, step, name) })
      == any at, clause in graph.clauses {
        clause.step == step
          and not (clause.closure is none and parameters.has(name))
          and is_faulty_use(graph, at, clause.variable(name))
      }
  }
}

// Whether a warning says the right thing about a variable that its step or paragraph may use.
spec fn describes(warning: Warning, graph: Flow, variable: Variable) -> Bool {
  fits(warning.finding, graph, variable) and match warning.place.step {
    some(step) => any at, clause in graph.clauses {
      clause.step == step and is_use(graph, at, variable)
    }
    none => variable.closure is none
  }
}

spec fn fits(finding: Finding, graph: Flow, variable: Variable) -> Bool {
  is_about(finding, variable.name)
    and (finding is :sometimes_undefined(_)) != is_never_defined(graph, variable)
    and if finding is :not_captured(_, closure) { closure.step == variable.closure }
}

// Warns once for each variable and step.
pub fn check(links: Links, graph: Flow) -> List<Warning> {
  claim links.sections[graph.section].signature is some(signature)
    and reports_undefined(result, graph, signature.parameters)
  claim every warning in result {
    warning.place.section == graph.section
      and any variable: Variable { describes(warning, graph, variable) }
  }

  parameters = links.signature(graph.section).parameters
  defined_somewhere = defined_variables(graph)
  all_uses = uses_by_variable(links, graph)
  var found = List<Warning>()
  for variable, uses in all_uses {
    invariant every step: Size, name: Text {
      (any warning in found { warns_of(warning, graph.section, step, name) })
        == any at, clause in graph.clauses {
          clause.step == step
            and not _rest.has(clause.variable(name))
            and not (clause.closure is none and parameters.has(name))
            and is_faulty_use(graph, at, clause.variable(name))
        }
    }

    if variable.closure is none and parameters.has(variable.name) { continue }
    finding = diagnose(links, graph.section, defined_somewhere, variable)
    found += check_variable(graph, variable, uses, finding)
  }

  found
}

fn defined_variables(graph: Flow) -> Set<Variable> {
  claim every variable: Variable {
    result.has(variable) == not is_never_defined(graph, variable)
  }

  Set.of(graph.nodes.flat_map(node => node.defines))
}

// What to say if a variable is used where it may not be defined.
fn diagnose(links: Links, section: Size, defined: Set<Variable>, variable: Variable) -> Finding {
  name = variable.name
  if defined.has(variable) { return :sometimes_undefined(name) }
  step = variable.closure else return :never_defined(name)
  steps = links.sections[section].steps
  is_outside = links.signature(section).parameters.has(name) or defined.any(other => {
    other.name == name and (other.closure is not some(outer) or steps[outer].holds(steps[step]))
  })

  if is_outside { :not_captured(name, Place { section, step }) } else { :never_defined(name) }
}

fn check_variable(graph: Flow, variable: Variable, uses: [Use], finding: Finding) -> List<Warning> {
  proved require fits(finding, graph, variable)
  proved require lists_uses(uses, graph, variable, graph.clauses.size)
  claim every warning in result {
    warning.place.section == graph.section and describes(warning, graph, variable)
  }

  claim every step: Size {
    (any warning in result { warning.place.step == step }) == any at, clause in graph.clauses {
      clause.step == step and is_faulty_use(graph, at, variable)
    }
  }

  // A name that's never defined is a mistake even in a step that can't be reached.
  if finding is not :sometimes_undefined(_) { return warn_once_each(graph, uses, finding) }
  reached = paths.reached(graph.nodes, variable)
  faulty = uses.filter(use => use.node is some(at) and reached[at])
  warn_once_each(graph, faulty, finding)
}

fn warn_once_each(graph: Flow, uses: [Use], finding: Finding) -> List<Warning> {
  claim every warning in result {
    warning.place.section == graph.section
      and warning.finding == finding
      and (warning.place.step is not none or is_mentioned(uses))
  }

  claim every step: Size {
    (any warning in result { warning.place.step == step }) == any use in uses {
      use.node is some(at) and at < graph.clauses.size and graph.clauses[at].step == step
    }
  }

  var found = List<Warning>(), warned = Set<Size?>()
  for done, use in uses {
    invariant every step: Size {
      warned.has(step) == any each in 0..done {
        uses[each].node is some(at) and at < graph.clauses.size and graph.clauses[at].step == step
      }
    }

    place = Place { section: graph.section, step: use.node.map(at => graph.clauses[at].step) }
    if warned.add(place.step) { found.push(Warning { line: use.line, place, finding }) }
  }

  found
}

spec fn is_used_at(uses: [Use], at: Int) -> Bool {
  any use in uses { use.node == at }
}

spec fn is_mentioned(uses: [Use]) -> Bool {
  any use in uses { use.node is none }
}

// Whether `uses` has just those of the first `size` clauses that use a variable. No paragraph uses
// a closure's.
spec fn lists_uses(uses: [Use], graph: Flow, variable: Variable, size: Int) -> Bool {
  (variable.closure is none or not is_mentioned(uses)) and every at: Size {
    is_used_at(uses, at) == (at < size and is_use(graph, at, variable))
  }
}

spec fn uses_of(uses: Map<Variable, List<Use>>, variable: Variable) -> [Use] {
  uses.get(variable) else []
}

fn uses_by_variable(links: Links, graph: Flow) -> Map<Variable, List<Use>> {
  claim every variable: Variable {
    lists_uses(uses_of(result, variable), graph, variable, graph.clauses.size)
  }

  var uses = Map<Variable, List<Use>>()
  in_closures = names_in_closures(graph)
  for passage in links.sections[graph.section].passages(graph.section) {
    if passage.place.step is not none { continue }
    mentions =
      passage.tokens.filter(token => token.kind == :variable and not in_closures.has(token.text))
    add_uses(edit uses, mentions, none, none)
  }

  for at, clause in graph.clauses {
    invariant every variable: Variable { lists_uses(uses_of(uses, variable), graph, variable, at) }

    add_uses(edit uses, clause.uses, at, clause.closure)
  }

  uses
}

// The names that closures take or define, which the algorithm's paragraphs may mention.
fn names_in_closures(graph: Flow) -> Set<Text> {
  var names = Set<Text>()
  for clause in graph.clauses {
    if clause.closure is not none { names.extend(clause.own_names()) }
  }

  names
}

fn add_uses(edit uses: Map<Variable, List<Use>>, tokens: [Token], node: Size?, closure: Size?) {
  claim every variable: Variable, at: Size {
    is_used_at(uses_of(uses, variable), at)
      == (is_used_at(uses_of(old uses, variable), at)
        or (node == at and variable.closure == closure and has_variable(tokens, variable.name)))
  }

  claim every variable: Variable {
    if is_mentioned(uses_of(uses, variable)) {
      is_mentioned(uses_of(old uses, variable)) or (node is none and variable.closure == closure)
    }
  }

  for done, token in tokens {
    invariant every variable: Variable, at: Size {
      is_used_at(uses_of(uses, variable), at)
        == (is_used_at(uses_of(old uses, variable), at)
          or (node == at
            and variable.closure == closure
            and has_variable(tokens[..done], variable.name)))
    }

    if token.kind != :variable { continue }
    uses.get_or_insert(Variable { name: token.text, closure }, [])
      .push(Use { line: token.line, node })
  }
}
