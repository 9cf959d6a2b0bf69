// Recognizes the header of a branch or a loop, and finds where its body begins.
import ./actions
import ./conditions
import ./for_each
import ./joints
import ./terms { Term, begins, holds, key_at, skipping }

pub fn begins_branch(terms: [Term]) -> Bool { key_at(terms, 0) is "if" | "unless" }

pub fn begins_for_each(terms: [Term]) -> Bool {
  key_at(terms, 0) == "for" and key_at(terms, 1) is "each" | "every"
}

pub fn begins_loop(terms: [Term]) -> Bool {
  key_at(terms, 0) is "repeat" | "while" or begins_for_each(terms)
}

pub fn begins_branch_or_loop(terms: [Term]) -> Bool { begins_branch(terms) or begins_loop(terms) }

// Whether a loop has no condition at all.
pub fn is_endless(terms: [Term]) -> Bool {
  words = skipping(terms, ["repeat"])
  rest = if begins(words, ["forever"]) {
    words[1..]
  } else {
    skipping(words, ["the", "following", "steps"])
  }

  key_at(terms, 0) == "repeat" and rest.all(term => term.key is "," | ":")
}

pub fn can_end_header(term: Term) -> Bool { term.key is "," | ":" | "then" | "do" }

// Whether a loop or an If with a body begins here, in the middle of a phrase.
pub fn begins_header(terms: [Term]) -> Bool {
  begins_loop(terms) or (conditions.is_condition_at(terms, 0) and not is_aside(terms))
}

pub fn begins_if_with_body(terms: [Term]) -> Bool {
  begins_branch(terms)
    and begins_header(terms)
    and terms.first_where(term => can_end_header(term) or term.key == ";") is some(end)
    and end.key != ";"
}

// In "Close _a_, if it's open, and return", the If has no body.
fn is_aside(condition: [Term]) -> Bool {
  end = condition.find_where(term => can_end_header(term) or term.key == ";") else return false
  begins(condition[end..], [",", "and"])
    and actions.parse(skipping(condition[end + 2..], ["then"])) is not none
}

// Splits a branch or a loop into its header and its body. A condition may have commas of its own,
// so prose can't be told apart from it unless an action is joined on, as in "close _a_ and return".
pub fn cut(terms: [Term]) -> ([Term], [Term]) {
  claim result.1.is_empty() or result.1.size < terms.size
  claim every name: Text {
    if holds(terms, name) { holds(result.0, name) or holds(result.1, name) }
  }

  // Neither search goes past the start of the next clause, or a long step would take minutes.
  after_names = start_of_condition(terms)
  if terms[after_names..].find_where(can_end_header) is some(offset) {
    mark = after_names + offset
    end = if begins(terms[mark..], [",", "do"]) { mark + 2 } else { mark }
    joined = joints.cut(terms[mark..], stops_at_stock_body: true)
    if not joined.rest.is_empty() { return (terms[..end], terms[end..]) }
  }

  body = find_stock_body(terms, after_opening(terms)) else terms.size
  (terms[..body], terms[body..])
}

// The commas in "For each _k_, _v_ in _map_" don't end the header.
pub fn start_of_condition(terms: [Term]) -> Size {
  start = after_opening(terms)
  if not begins_for_each(terms) { return start }
  for_each.find_keyword(terms[..find_stock_body(terms, start) else terms.size]) else start
}

// Nor does the one in "Repeat, while".
fn after_opening(header: [Term]) -> Size {
  if begins(header, ["repeat", ","]) and key_at(header, 2) is "while" | "until" { 3 } else { 1 }
}

// Where a stock phrase first follows a comma, a colon, "then" or "do".
fn find_stock_body(terms: [Term], start: Size) -> Size? {
  claim if result is some(found) {
    start < found <= terms.size and can_end_header(terms[found - 1])
  }

  for at in start..terms.size {
    if leads_to_stock_body(terms, at) { return at + 1 }
  }

  none
}

pub fn leads_to_stock_body(terms: [Term], at: Size) -> Bool {
  body = terms[at + 1..]
  can_end_header(terms[at]) and (begins_header(body) or actions.parse(body) is not none)
}
