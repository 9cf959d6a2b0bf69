// Finds the variables that an algorithm uses where they may not be defined.
import ./document { Place }
import ./flow { Flow }
import ./links { Links }
import ./marks { Token }
import ./paths
import ./warnings { Finding, Warning }

// `node` is none for a use in the algorithm's description, which is on no path.
type Use { line: Int, node: Size? }

// Warns once for each variable and step.
pub fn check(links: Links, graph: Flow) -> List<Warning> {
  claim every warning in result {
    warning.place.section == graph.section
      and warning.finding is :never_defined(_) | :sometimes_undefined(_)
  }

  parameters = links.signature(graph.section).parameters
  defined_somewhere = Set.of(graph.nodes.flat_map(node => node.defines))
  var found = List<Warning>()
  for name, uses in uses_by_name(links, graph) {
    if parameters.has(name) { continue }

    // A name that's never defined is a mistake even in a step that can't be reached.
    (finding, faulty) = if defined_somewhere.has(name) {
      (Finding.sometimes_undefined(name), reached_undefined(graph, name, uses))
    } else {
      (Finding.never_defined(name), copy uses)
    }

    var warned = Set<Place>()
    for use in faulty {
      place = Place { section: graph.section, step: use.node.map(at => graph.clauses[at].step) }
      if warned.add(place) { found.push(Warning { line: use.line, place, finding }) }
    }
  }

  found
}

fn reached_undefined(graph: Flow, name: Str, uses: [Use]) -> List<Use> {
  reached = paths.reached(graph.nodes, name)
  uses.filter(use => use.node is some(at) and reached[at])
}

fn uses_by_name(links: Links, graph: Flow) -> Map<Text, List<Use>> {
  var uses = Map<Text, List<Use>>()
  for passage in links.sections[graph.section].passages(graph.section) {
    if passage.place.step is none { add_uses(edit uses, passage.tokens, none) }
  }

  for at, clause in graph.clauses { add_uses(edit uses, clause.uses, at) }
  uses
}

fn add_uses(edit uses: Map<Text, List<Use>>, tokens: [Token], node: Size?) {
  for token in tokens {
    if token.kind != :variable { continue }
    uses.get_or_insert(token.text, []).push(Use { line: token.line, node })
  }
}
