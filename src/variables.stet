// Finds the variables that an algorithm uses where they may not be defined.
import ./document { Place }
import ./flow { Flow }
import ./links { Links }
import ./marks { Token, has_variable }
import ./paths
import ./warnings { Finding, Warning }

// `node` is none for a use in the algorithm's description, which is on no path.
type Use { line: Int, node: Size? }

pub spec fn is_never_defined(graph: Flow, name: Text) -> Bool {
  every node in graph.nodes { not node.defines.has(name) }
}

// Whether a clause uses a variable that some path to it leaves undefined, or that nothing defines.
spec fn is_faulty_use(graph: Flow, at: Int, name: Text) -> Bool {
  0 <= at < graph.clauses.size
    and has_variable(graph.clauses[at].uses, name)
    and (is_never_defined(graph, name) or paths.has_path(graph.nodes, name, at))
}

pub spec fn warns_of(warning: Warning, section: Int, step: Int, name: Text) -> Bool {
  warning.place.section == section
    and warning.place.step == step
    and warning.finding is :never_defined(named) | :sometimes_undefined(named)
    and named == name
}

// A step is warned about a variable exactly when that isn't a parameter, and one of the step's
// clauses may use it undefined.
pub spec fn reports_undefined(warnings: [Warning], graph: Flow, parameters: Set<Text>) -> Bool {
  every step: Size, name: Text {
    (any warning in warnings { warns_of(warning, graph.section, step, name) })
      == (not parameters.has(name) and any at, clause in graph.clauses {
        clause.step == step and is_faulty_use(graph, at, name)
      })
  }
}

// Warns once for each variable and step.
pub fn check(links: Links, graph: Flow) -> List<Warning> {
  claim links.sections[graph.section].signature is some(signature)
    and reports_undefined(result, graph, signature.parameters)
  claim every warning in result {
    warning.place.section == graph.section and match warning.finding {
      :never_defined(name) => is_never_defined(graph, name)
      :sometimes_undefined(name) => not is_never_defined(graph, name)
      else => false
    }
  }

  parameters = links.signature(graph.section).parameters
  defined_somewhere = defined_names(graph)
  all_uses = uses_by_name(links, graph)
  var found = List<Warning>()
  for name, uses in all_uses {
    invariant every step: Size, other: Text {
      (any warning in found { warns_of(warning, graph.section, step, other) })
        == (not _rest.has(other) and not parameters.has(other) and any at, clause in graph.clauses {
          clause.step == step and is_faulty_use(graph, at, other)
        })
    }

    if parameters.has(name) { continue }
    found += check_variable(graph, name, uses, defined_somewhere.has(name))
  }

  found
}

fn defined_names(graph: Flow) -> Set<Text> {
  claim every name: Text { result.has(name) == not is_never_defined(graph, name) }

  Set.of(graph.nodes.flat_map(node => node.defines))
}

fn check_variable(
  graph: Flow,
  name: Text,
  uses: [Use],
  is_defined_somewhere: Bool,
) -> List<Warning> {
  proved require is_defined_somewhere == not is_never_defined(graph, name)
  proved require lists_uses(uses, graph, name, graph.clauses.size)
  claim every warning in result {
    warning.place.section == graph.section
      and if is_defined_somewhere {
        warning.finding == :sometimes_undefined(name)
      } else {
        warning.finding == :never_defined(name)
      }
  }

  claim every step: Size {
    (any warning in result { warning.place.step == step })
      == any at, clause in graph.clauses { clause.step == step and is_faulty_use(graph, at, name) }
  }

  // A name that's never defined is a mistake even in a step that can't be reached.
  if not is_defined_somewhere { return warn_once_each(graph, uses, :never_defined(name)) }
  reached = paths.reached(graph.nodes, name)
  faulty = uses.filter(use => use.node is some(at) and reached[at])
  warn_once_each(graph, faulty, :sometimes_undefined(name))
}

fn warn_once_each(graph: Flow, uses: [Use], finding: Finding) -> List<Warning> {
  claim every warning in result {
    warning.place.section == graph.section and warning.finding == finding
  }

  claim every step: Size {
    (any warning in result { warning.place.step == step }) == any use in uses {
      use.node is some(at) and at < graph.clauses.size and graph.clauses[at].step == step
    }
  }

  var found = List<Warning>(), warned = Set<Size?>()
  for done, use in uses {
    invariant every step: Size {
      warned.has(step) == any each in 0..done {
        uses[each].node is some(at) and at < graph.clauses.size and graph.clauses[at].step == step
      }
    }

    place = Place { section: graph.section, step: use.node.map(at => graph.clauses[at].step) }
    if warned.add(place.step) { found.push(Warning { line: use.line, place, finding }) }
  }

  found
}

spec fn is_used_at(uses: [Use], at: Int) -> Bool {
  any use in uses { use.node == at }
}

// Whether `uses` has just those of the first `size` clauses that use a variable.
spec fn lists_uses(uses: [Use], graph: Flow, name: Text, size: Int) -> Bool {
  every at: Size {
    is_used_at(uses, at)
      == (at < size and at < graph.clauses.size and has_variable(graph.clauses[at].uses, name))
  }
}

spec fn uses_of(uses: Map<Text, List<Use>>, name: Text) -> [Use] { uses.get(name) else [] }

fn uses_by_name(links: Links, graph: Flow) -> Map<Text, List<Use>> {
  claim every name: Text {
    lists_uses(uses_of(result, name), graph, name, graph.clauses.size)
  }

  var uses = Map<Text, List<Use>>()
  for passage in links.sections[graph.section].passages(graph.section) {
    if passage.place.step is none { add_uses(edit uses, passage.tokens, none) }
  }

  for at, clause in graph.clauses {
    invariant every name: Text { lists_uses(uses_of(uses, name), graph, name, at) }

    add_uses(edit uses, clause.uses, at)
  }

  uses
}

fn add_uses(edit uses: Map<Text, List<Use>>, tokens: [Token], node: Size?) {
  claim every name: Text, at: Size {
    is_used_at(uses_of(uses, name), at)
      == (is_used_at(uses_of(old uses, name), at) or (node == at and has_variable(tokens, name)))
  }

  for done, token in tokens {
    invariant every name: Text, at: Size {
      is_used_at(uses_of(uses, name), at)
        == (is_used_at(uses_of(old uses, name), at)
          or (node == at and has_variable(tokens[..done], name)))
    }

    if token.kind != :variable { continue }
    uses.get_or_insert(token.text, []).push(Use { line: token.line, node })
  }
}
