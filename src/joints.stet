// Finds what "and" or "then" joins on to an action or to prose, as in "Close _a_ and return".
import ./actions
import ./conditions
import ./headers
import ./terms { Term, holds, is_tail }

// Wording that's cut before the first action to follow "and" or "then", or before an If that
// follows an action in that way. If there's neither, it's all `own`.
pub data Joined {
  own: [Term],
  rest: [Term],
  is_rest_conditional: Bool = false,  // as in "Finally, if _a_ is open, close it and return"
}

// `terms` are an action or prose, and not the header of a branch or a loop.
pub fn cut(terms: [Term], stops_at_stock_body: Bool = false) -> Joined {
  claim is_tail(result.rest, terms) and (result.rest.is_empty() or result.rest.size < terms.size)
  claim every name: Text {
    if holds(terms, name) { holds(result.own, name) or holds(result.rest, name) }
  }

  is_prose = actions.parse(terms) is none
  var has_condition = false, is_in_condition = false, is_rest_conditional = false
  for at, term in terms {
    if stops_at_stock_body and headers.leads_to_stock_body(terms, at) { break }
    if conditions.is_condition_at(terms, at) {
      has_condition = true
      is_in_condition = true
    }

    if term.key is "," | ";" { is_in_condition = false }

    rest = terms[at + 1..]
    is_joint = term.key == "then" or (term.key == "and" and not is_in_condition)

    // The second If of "Return if _a_, and if _b_, too" carries on the first.
    can_branch = not is_prose and not has_condition
    if is_joint
        and (actions.parse(rest) is not none
          or (can_branch and headers.begins_if_with_body(rest))) {
      var end = at
      while end > 0 and terms[end - 1].key is "," | "and" { end -= 1 }

      return Joined { own: terms[..end], rest, is_rest_conditional }
    }

    if (is_joint or (is_prose and term.key is "," | ":")) and headers.begins_header(rest) {
      is_rest_conditional = true
    }
  }

  Joined { own: terms, rest: terms[terms.size..] }
}
