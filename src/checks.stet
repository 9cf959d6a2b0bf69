// Runs every check on a proposal.
import ./brackets { Brackets }
import ./document { Passage, Place }
import ./links { Links }
import ./marks { Token }
import ./warnings { Finding, Warning }

// Returns the warnings in the order of their lines.
pub fn run(links: Links) -> List<Warning> {
  var found = List<Warning>()
  for section in 0..links.sections.size { found += check_declarations(links, section) }
  for passage in document.passages(links.sections) { found += check_marks(links, passage) }
  found.sort_by(warning => warning.line)
  found
}

fn check_declarations(links: Links, at: Size) -> List<Warning> {
  section = links.sections[at]
  signature = section.signature else return []
  var found = List<Warning>()
  if links.operation(signature.name) is some(first) and first != at {
    finding: Finding = :repeated_operation(links.sections[first].heading[0].line)
    found.push(Warning { line: section.heading[0].line, place: Place { section: at }, finding })
  }

  for index, step in section.steps {
    label = step.label else continue
    if links.labeled_step(at, label) is some(first) and first != index {
      finding: Finding = :repeated_label(label, Place { section: at, step: first })
      found.push(Warning { line: step.line, place: Place { section: at, step: index }, finding })
    }
  }

  found
}

fn check_marks(links: Links, passage: Passage) -> List<Warning> {
  groups = Brackets(passage.tokens)
  var found = List<Warning>()
  for at, token in passage.tokens {
    finding: Finding = match token.kind {
      :malformed => :malformed_mark(token.text)
      :reference if links.referent(passage.place.section, token) is none =>
        :unknown_label(token.text)
      :operation => check_operation(links, passage.tokens, groups, at) else continue
      else => continue
    }

    found.push(Warning { line: token.line, place: passage.place, finding })
  }

  found
}

// A name is a call only if a parenthesis touches it. Otherwise it's just a mention.
fn check_operation(links: Links, tokens: [Token], groups: Brackets, at: Size) -> Finding? {
  name = tokens[at].operation_name()
  callee = links.operation(name) else return :unknown_operation(name)
  if not (try tokens.get(at + 1)).is_symbol("(") { return none }
  given = groups.argument_count(at + 1) else return :unclosed_call(name)
  if links.signature(callee).accepts(given) { none } else { :wrong_argument_count(callee, given) }
}
