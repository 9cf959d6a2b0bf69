// Checks the marks in a section's wording: that each is closed, that it names something, and that
// an operation is called rightly.
import ./brackets { Brackets }
import ./document { Passage }
import ./links { Links }
import ./operation_calls { fits_operation_call, has_wrong_operation_call, is_wrong_operation_call }
import ./warnings { Finding, Warning }

pub spec fn is_about_marks(finding: Finding) -> Bool {
  finding is :malformed_mark(_)
    | :unknown_label(_)
    | :unknown_operation(_)
    | :unclosed_call(_)
    | :wrong_argument_count(_, _)
}

pub fn check(links: Links, at: Size) -> List<Warning> {
  claim every warning in result {
    warning.place.section == at and is_about_marks(warning.finding)
  }

  claim every warning: Warning {
    if warning.finding is :wrong_argument_count(_, _) {
      result.has(warning)
        == (warning.place.section == at and has_wrong_operation_call(links.sections, warning))
    }
  }

  var found = List<Warning>()
  passages = links.sections[at].passages(at)
  for done, passage in passages {
    invariant every warning: Warning {
      if warning.finding is :wrong_argument_count(_, _) {
        found.has(warning) == any each in 0..done {
          warning.place == passages[each].place
            and fits_operation_call(links.sections, passages[each].tokens, warning)
        }
      }
    }

    found += check_passage(links, passage)
  }

  found
}

fn check_passage(links: Links, passage: Passage) -> List<Warning> {
  claim every warning in result {
    warning.place == passage.place and is_about_marks(warning.finding)
  }

  claim every warning: Warning {
    if warning.finding is :wrong_argument_count(_, _) {
      result.has(warning)
        == (warning.place == passage.place
          and fits_operation_call(links.sections, passage.tokens, warning))
    }
  }

  groups = Brackets(passage.tokens)
  var found = List<Warning>()
  for at, token in passage.tokens {
    invariant every warning: Warning {
      if warning.finding is :wrong_argument_count(callee, given) {
        found.has(warning)
          == (warning.place == passage.place and any each in 0..at {
            warning.line == passage.tokens[each].line
              and is_wrong_operation_call(links.sections, passage.tokens, each, callee, given)
          })
      }
    }

    finding: Finding = match token.kind {
      :malformed => :malformed_mark(token.text)
      :reference if links.referent(passage.place.section, token) is none =>
        :unknown_label(token.text)
      :operation => operation_calls.check_use(links, groups, at) else continue
      else => continue
    }

    found.push(Warning { line: token.line, place: passage.place, finding })
  }

  found
}
