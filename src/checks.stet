// Runs every check on a proposal.
import ./callees
import ./closure_calls
import ./document { Place }
import ./flow { Flow }
import ./links { Links }
import ./mark_checks
import ./marks { Token, has_variable }
import ./operation_calls { has_wrong_operation_call }
import ./paths
import ./searches
import ./signature { Signature }
import ./variables
import ./warnings { Finding, Warning }

// Whether a warning calls a step unreachable, alone or in a run of steps.
spec fn calls_unreachable(warning: Warning, section: Int, step: Int) -> Bool {
  warning.finding is :unreachable(last)
    and warning.place.section == section
    and warning.place.step is some(first)
    and first <= step <= (last?.step else first)
}

// A step is called unreachable exactly when no path leads to its first clause.
spec fn reports_unreachable(warnings: [Warning], graph: Flow) -> Bool {
  every step, start in graph.step_starts {
    (any warning in warnings { calls_unreachable(warning, graph.section, step) })
      == not paths.has_path(graph.nodes, none, start)
  }
}

// Whether the warnings about an algorithm's steps are just those that its flow graph calls for.
spec fn fit_graph(warnings: [Warning], graph: Flow, signature: Signature) -> Bool {
  reports_unreachable(warnings, graph)
    and variables.reports_undefined(warnings, graph, signature.parameters)
}

// Returns the warnings in the order of their lines.
pub fn run(links: Links) -> List<Warning> {
  claim terminates
  claim every at in 1..result.size { result[at - 1].line <= result[at].line }

  // A call with too few or too many arguments is reported, and a correct one isn't.
  claim every warning: Warning {
    if warning.finding is :wrong_argument_count(_, _) {
      result.has(warning) == has_wrong_operation_call(links.sections, warning)
    }
  }

  // So is a call of a closure, whose arguments are counted in the same way.
  claim every at, section in links.sections {
    if section.signature is not none {
      if flow.build(links, at) returns graph {
        if callees.find(links, graph) returns known {
          closure_calls.are_reported(result, at, section.steps, known)
        }
      }
    }
  }

  // Unreachable steps and undefined variables are reported, and no others are.
  claim every at, section in links.sections {
    if section.signature is some(signature) {
      if flow.build(links, at) returns graph { fit_graph(result, graph, signature) }
    }
  }

  var found = List<Warning>()
  for at, section in links.sections {
    invariant every warning in found { warning.place.section < at }
    invariant every done in 0..at {
      if links.sections[done].signature is some(signature) {
        if flow.build(links, done) returns graph { fit_graph(found, graph, signature) }
      }
    }

    invariant every done in 0..at {
      if links.sections[done].signature is not none {
        if flow.build(links, done) returns graph {
          if callees.find(links, graph) returns known {
            closure_calls.are_reported(found, done, links.sections[done].steps, known)
          }
        }
      }
    }

    invariant every warning: Warning {
      if warning.finding is :wrong_argument_count(_, _) {
        found.has(warning)
          == (warning.place.section < at and has_wrong_operation_call(links.sections, warning))
      }
    }

    found += mark_checks.check(links, at)
    if section.signature is not none { found += check_algorithm(links, at) }
  }

  found.sort_by(warning => warning.line)
  found
}

// Whether one of a step's clauses defines a variable, or uses it where it has to be defined. A
// parameter of the algorithm is defined everywhere but in a closure.
spec fn is_settled(graph: Flow, parameters: Set<Text>, step: Int, name: Text) -> Bool {
  any at, clause in graph.clauses {
    variable = clause.variable(name)
    is_defined = (clause.closure is none and parameters.has(name))
      or not (variables.is_never_defined(graph, variable)
        or paths.has_path(graph.nodes, variable, at))
    clause.step == step
      and (clause.defines(name) or (has_variable(clause.uses, name) and is_defined))
  }
}

// No marked variable escapes `run`. It's a parameter, or its step defines it or brings it in with
// "such that", or every path to its use defines it, or its step is warned about it.
pub proof fn no_variable_escapes(links: Links, at: Size, index: Size, token: Token) {
  require at < links.sections.size and index < links.sections[at].steps.size
  require token.kind == :variable and links.sections[at].steps[index].wording.has(token)
  claim if links.sections[at].signature is some(signature) {
    if flow.build(links, at) returns graph {
      if run(links) returns found {
        is_settled(graph, signature.parameters, index, token.text)
          or searches.brings_in(links.sections[at].steps[index].wording, token.text)
          or any warning in found { variables.warns_of(warning, at, index, token.text) }
      }
    }
  }

  prove has_variable(links.sections[at].steps[index].wording, token.text)
}

fn check_algorithm(links: Links, at: Size) -> List<Warning> {
  claim every warning in result {
    warning.place.section == at
      and (warning.finding is :unclosed_call(_) or not mark_checks.is_about_marks(warning.finding))
  }

  claim if links.sections[at].signature is some(signature) {
    if flow.build(links, at) returns built { fit_graph(result, built, signature) }
  }

  claim if links.sections[at].signature is not none {
    if flow.build(links, at) returns built {
      if callees.find(links, built) returns found {
        closure_calls.are_reported(result, at, links.sections[at].steps, found)
      }
    }
  }

  graph = flow.build(links, at)
  known = callees.find(links, graph)
  check_lookalikes(links, at)
    + check_declarations(links, at)
    + graph.warnings
    + check_reachability(links, graph)
    + variables.check(links, graph)
    + closure_calls.check(at, links.sections[at].steps, known)
}

fn check_lookalikes(links: Links, at: Size) -> List<Warning> {
  claim every warning in result {
    warning.place.section == at and warning.finding is :looks_like_step
  }

  links.sections[at].lookalikes.map(lookalike => {
    place = Place { section: at, step: lookalike.step }
    Warning { line: lookalike.line, place, finding: :looks_like_step }
  })
}

fn check_declarations(links: Links, at: Size) -> List<Warning> {
  claim every warning in result {
    warning.place.section == at
      and warning.finding is :repeated_operation(_) | :repeated_label(_, _)
  }

  section = links.sections[at]
  signature = links.signature(at)
  var found = List<Warning>()
  if links.operation(signature.name) is some(first) and first != at {
    finding: Finding = :repeated_operation(links.sections[first].heading[0].line)
    found.push(Warning { line: section.heading[0].line, place: Place { section: at }, finding })
  }

  for index, step in section.steps {
    label = step.label else continue
    if links.labeled_step(at, label) is some(first) and first != index {
      finding: Finding = :repeated_label(label, Place { section: at, step: first })
      found.push(Warning.at_step(links, at, index, finding))
    }
  }

  found
}

// Gives one warning for each run of steps that can't be reached.
fn check_reachability(links: Links, graph: Flow) -> List<Warning> {
  claim every warning in result {
    warning.place.section == graph.section and warning.finding is :unreachable(_)
  }

  claim reports_unreachable(result, graph)

  reached = paths.reached(graph.nodes, none)
  starts = graph.step_starts
  var found = List<Warning>(), first: Size = 0
  while first < starts.size {
    invariant first <= starts.size
    invariant every step in 0..starts.size {
      (any warning in found { calls_unreachable(warning, graph.section, step) })
        == (step < first and not paths.has_path(graph.nodes, none, starts[step]))
    }

    var end = first
    while end < starts.size and not reached[starts[end]] {
      invariant every step in first..end { not paths.has_path(graph.nodes, none, starts[step]) }

      end += 1
    }

    if end > first {
      last = Place { section: graph.section, step: end - 1 }
      finding: Finding = :unreachable(if end - first > 1 { last } else { none })
      found.push(Warning.at_step(links, graph.section, first, finding))
    }

    first = max(end, first + 1)
  }

  found
}
