// Counts the arguments in the calls of operations. mark_checks.stet brings each name here as it
// comes to it, so that the warnings about the marks on a line are in the order of those marks.
import ./brackets { Brackets }
import ./calls
import ./document { Section }
import ./links { Links, first_declaring }
import ./marks { Token }
import ./warnings { Finding, Warning }

// Whether the token at `at` calls `callee` with `given` arguments, which its heading doesn't allow.
pub spec fn is_wrong_operation_call(
  sections: [Section],
  tokens: [Token],
  at: Int,
  callee: Int,
  given: Int,
) -> Bool {
  opaque

  calls.is_call(tokens, at, given)
    and tokens[at].kind == :operation
    and tokens[at].text.size > 0
    and first_declaring(sections, tokens[at].text.bytes[1..]) == callee
    and sections[callee].signature is some(signature)
    and calls.is_wrong_count(signature.arity, given)
}

// Whether a warning gives the line, the operation and the count of a wrong call in `tokens`.
pub spec fn fits_operation_call(sections: [Section], tokens: [Token], warning: Warning) -> Bool {
  opaque

  warning.finding is :wrong_argument_count(callee, given) and any at, token in tokens {
    warning.line == token.line and is_wrong_operation_call(sections, tokens, at, callee, given)
  }
}

// Whether there's such a call in the step that a warning names, or else in its section's prose.
pub spec fn has_wrong_operation_call(sections: [Section], warning: Warning) -> Bool {
  opaque

  section = sections.get(warning.place.section) else return false
  if warning.place.step is some(index) {
    return index < section.steps.size
      and fits_operation_call(sections, section.steps[index].wording, warning)
  }

  fits_operation_call(sections, section.after_signature(), warning) or any block in section.blocks {
    block is :paragraph(tokens) and fits_operation_call(sections, tokens, warning)
  }
}

pub fn check_use(links: Links, groups: Brackets, at: Size) -> Finding? {
  claim every callee: Size, given: Size {
    (result == :wrong_argument_count(callee, given))
      == is_wrong_operation_call(links.sections, groups.tokens, at, callee, given)
  }

  name = groups.tokens[at].operation_name()
  callee = links.operation(name) else return :unknown_operation(name)
  call = try calls.parse(groups, at)
  :closed(given) = call else return :unclosed_call(name)
  if links.signature(callee).arity.accepts(given) {
    none
  } else {
    :wrong_argument_count(callee, given)
  }
}
