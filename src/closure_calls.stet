// Counts the arguments in the calls of an algorithm's closures.
import ./brackets { Brackets }
import ./callees { Callees, Site }
import ./document { Place, Step }
import ./signature { Arity }
import ./warnings { Finding, Warning }

pub fn check(section: Size, steps: [Step], known: Callees) -> List<Warning> {
  var found = List<Warning>()
  if known.is_empty() { return found }
  for index, step in steps {
    found += check_step(section, index, Brackets(step.wording), known)
  }

  found
}

fn check_step(section: Size, step: Size, groups: Brackets, known: Callees) -> List<Warning> {
  var found = List<Warning>()
  for position, token in groups.tokens {
    if token.kind != :variable { continue }
    arities = known.get(Site { step, position }) else continue
    finding = check_use(groups, position, arities) else continue
    found.push(Warning { line: token.line, place: Place { section, step }, finding })
  }

  found
}

// A name is a call only if a parenthesis touches it.
fn check_use(groups: Brackets, at: Size, arities: [Arity]) -> Finding? {
  name = groups.tokens[at].text
  if not (try groups.tokens.get(at + 1)).is_symbol("(") { return none }
  given = groups.argument_count(at + 1) else return :unclosed_closure_call(name)
  arity = try arities.first_where(each => not each.accepts(given))
  :wrong_closure_call(name, arity, given)
}
