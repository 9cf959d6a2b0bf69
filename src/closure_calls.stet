// Counts the arguments in the calls of an algorithm's closures.
import ./brackets { Brackets }
import ./callees { Callees, Site }
import ./calls
import ./document { Place, Step }
import ./marks { Token }
import ./signature { Arity }
import ./warnings { Finding, Warning }

// Whether the variable at `at` is called with a count that one of `arities` doesn't allow, and
// `finding` gives the variable, the first such arity and the count.
spec fn is_wrong_closure_call(
  tokens: [Token],
  at: Int,
  arities: [Arity],
  finding: Finding,
) -> Bool {
  opaque

  finding is :wrong_closure_call(name, arity, given)
    and calls.is_call(tokens, at, given)
    and tokens[at].text == name
    and arities.find_where(each => calls.is_wrong_count(each, given)) is some(first)
    and arities[first] == arity
}

// Whether a warning describes a wrong call among the first `size` tokens of a step, on its line.
spec fn fits_closure_call(
  step: Size,
  tokens: [Token],
  size: Int,
  known: Callees,
  warning: Warning,
) -> Bool {
  any position: Size {
    position < min(size, tokens.size)
      and tokens[position].kind == :variable
      and tokens[position].line == warning.line
      and known.get(Site { step, position }) is some(arities)
      and is_wrong_closure_call(tokens, position, arities, warning.finding)
  }
}

// Whether there's such a call in the step that a warning names.
spec fn has_wrong_closure_call(steps: [Step], known: Callees, warning: Warning) -> Bool {
  warning.place.step is some(step)
    and step < steps.size
    and fits_closure_call(step, steps[step].wording, steps[step].wording.size, known, warning)
}

// A call with too few or too many arguments for a closure that it's known to stand for is
// reported, and no other is.
pub spec fn are_reported(warnings: [Warning], section: Int, steps: [Step], known: Callees) -> Bool {
  every warning: Warning {
    if warning.finding is :wrong_closure_call(_, _, _) and warning.place.section == section {
      warnings.has(warning) == has_wrong_closure_call(steps, known, warning)
    }
  }
}

pub spec fn is_about_call(finding: Finding) -> Bool {
  finding is :wrong_closure_call(_, _, _) | :unclosed_call(_)
}

pub fn check(section: Size, steps: [Step], known: Callees) -> List<Warning> {
  claim are_reported(result, section, steps, known)
  claim every warning in result {
    warning.place.section == section and is_about_call(warning.finding)
  }

  var found = List<Warning>()
  if known.is_empty() { return found }
  for index, step in steps {
    found += check_step(section, index, Brackets(step.wording), known)
  }

  found
}

fn check_step(section: Size, step: Size, groups: Brackets, known: Callees) -> List<Warning> {
  claim every warning in result {
    warning.place == Place { section, step } and is_about_call(warning.finding)
  }

  claim every warning: Warning {
    if warning.finding is :wrong_closure_call(_, _, _)
        and warning.place == Place { section, step } {
      result.has(warning)
        == fits_closure_call(step, groups.tokens, groups.tokens.size, known, warning)
    }
  }

  var found = List<Warning>()
  for position, token in groups.tokens {
    invariant every warning: Warning {
      if warning.finding is :wrong_closure_call(_, _, _)
          and warning.place == Place { section, step } {
        found.has(warning) == fits_closure_call(step, groups.tokens, position, known, warning)
      }
    }

    if token.kind != :variable { continue }
    arities = known.get(Site { step, position }) else continue
    finding = check_use(groups, position, arities) else continue
    found.push(Warning { line: token.line, place: Place { section, step }, finding })
  }

  found
}

fn check_use(groups: Brackets, at: Size, arities: [Arity]) -> Finding? {
  claim if result is some(finding) { is_about_call(finding) }
  claim every finding: Finding {
    if finding is :wrong_closure_call(_, _, _) {
      (result == finding) == is_wrong_closure_call(groups.tokens, at, arities, finding)
    }
  }

  name = groups.tokens[at].text
  call = try calls.parse(groups, at)
  :closed(given) = call else return :unclosed_call(name)
  arity = try arities.first_where(each => not each.accepts(given))
  :wrong_closure_call(name, arity, given)
}
