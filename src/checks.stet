// Runs every check on a proposal.
import ./document { Passage, Place }
import ./links { Links }
import ./warnings { Finding, Warning }

// Returns the warnings in the order of their lines.
pub fn run(links: Links) -> List<Warning> {
  var found = List<Warning>()
  for section in 0..links.sections.size { found += check_declarations(links, section) }
  for passage in document.passages(links.sections) { found += check_marks(links, passage) }
  found.sort_by(warning => warning.line)
  found
}

fn check_declarations(links: Links, at: Size) -> List<Warning> {
  section = links.sections[at]
  signature = section.signature else return []
  var found = List<Warning>()
  if links.operation(signature.name) is some(first) and first != at {
    finding: Finding = :repeated_operation(links.sections[first].heading[0].line)
    found.push(Warning { line: section.heading[0].line, place: Place { section: at }, finding })
  }

  for index, step in section.steps {
    label = step.label else continue
    if links.labeled_step(at, label) is some(first) and first != index {
      finding: Finding = :repeated_label(label, Place { section: at, step: first })
      found.push(Warning { line: step.line, place: Place { section: at, step: index }, finding })
    }
  }

  found
}

fn check_marks(links: Links, passage: Passage) -> List<Warning> {
  var found = List<Warning>()
  for token in passage.tokens {
    finding: Finding = match token.kind {
      :malformed => :malformed_mark(token.text)
      :reference if links.referent(passage.place.section, token) is none =>
        :unknown_label(token.text)
      else => continue
    }

    found.push(Warning { line: token.line, place: passage.place, finding })
  }

  found
}
