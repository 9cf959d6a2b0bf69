// Runs every check on a proposal.
import ./brackets { Brackets }
import ./document { Passage, Place }
import ./flow { Flow }
import ./links { Links }
import ./marks { Token }
import ./paths
import ./variables
import ./warnings { Finding, Warning }

// Returns the warnings in the order of their lines.
pub fn run(links: Links) -> List<Warning> {
  var found = List<Warning>()
  for at, section in links.sections {
    for passage in section.passages(at) { found += check_marks(links, passage) }
    if section.signature is none { continue }
    graph = flow.build(links, at)
    found += check_declarations(links, at) + graph.warnings + check_reachability(links, graph)
    found += variables.check(links, graph)
  }

  found.sort_by(warning => warning.line)
  found
}

fn check_declarations(links: Links, at: Size) -> List<Warning> {
  section = links.sections[at]
  signature = links.signature(at)
  var found = List<Warning>()
  if links.operation(signature.name) is some(first) and first != at {
    finding: Finding = :repeated_operation(links.sections[first].heading[0].line)
    found.push(Warning { line: section.heading[0].line, place: Place { section: at }, finding })
  }

  for index, step in section.steps {
    label = step.label else continue
    if links.labeled_step(at, label) is some(first) and first != index {
      finding: Finding = :repeated_label(label, Place { section: at, step: first })
      found.push(Warning.at_step(links, at, index, finding))
    }
  }

  found
}

// Gives one warning for each run of steps that can't be reached.
fn check_reachability(links: Links, graph: Flow) -> List<Warning> {
  reached = paths.reached(graph.nodes, none)
  var found = List<Warning>(), first = 0
  for run in graph.step_starts.chunks_by(start => reached[start]) {
    if not reached[run[0]] {
      last = Place { section: graph.section, step: first + run.size - 1 }
      finding: Finding = :unreachable(if run.size > 1 { last } else { none })
      found.push(Warning.at_step(links, graph.section, first, finding))
    }

    first += run.size
  }

  found
}

fn check_marks(links: Links, passage: Passage) -> List<Warning> {
  groups = Brackets(passage.tokens)
  var found = List<Warning>()
  for at, token in passage.tokens {
    finding: Finding = match token.kind {
      :malformed => :malformed_mark(token.text)
      :reference if links.referent(passage.place.section, token) is none =>
        :unknown_label(token.text)
      :operation => check_operation(links, passage.tokens, groups, at) else continue
      else => continue
    }

    found.push(Warning { line: token.line, place: passage.place, finding })
  }

  found
}

// A name is a call only if a parenthesis touches it. Otherwise it's just a mention.
fn check_operation(links: Links, tokens: [Token], groups: Brackets, at: Size) -> Finding? {
  name = tokens[at].operation_name()
  callee = links.operation(name) else return :unknown_operation(name)
  if not (try tokens.get(at + 1)).is_symbol("(") { return none }
  given = groups.argument_count(at + 1) else return :unclosed_call(name)
  if links.signature(callee).accepts(given) { none } else { :wrong_argument_count(callee, given) }
}
