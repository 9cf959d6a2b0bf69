// Recognizes the stock phrases that do one thing: definitions, returns and jumps.
import ./headers
import ./marks { Token }
import ./terms { Term, begins, holds, is_tail, key_at, names_in, skipping }

// A phrase that does one thing, and has no body.
pub type Action =
  | define(variables: List<Text>)
  | leave                    // Return or Throw
  | jump(reference: Token?)  // This is none if the author typed a step's number.
  | break_loop
  | continue_loop

// If `terms` begin with an action, returns it and the terms whose variables it uses.
pub fn parse(terms: [Term]) -> (Action, [Term])? {
  claim if result is some((found, operands)) {
    is_tail(operands, terms) and every name: Text {
      if holds(terms, name) {
        holds(operands, name) or (found is :define(names) and names.has(name))
      }
    }
  }

  rest = try terms.slice(1, terms.size)
  match terms[0].key {
    "let" => definition(rest)
    "go" | "jump" => jump(rest)
    "return" if is_to_the_caller(rest) => (:leave, rest)
    "return" if key_at(skipping(rest, ["back"]), 0) == "to" => jump(rest)
    "return" if is_complete(rest) => (:leave, rest)
    "throw" if key_at(rest, 0) == "away" => none
    // In "If _c_ is break, return, or throw, …" these words are values.
    "return" | "throw" if key_at(rest, 0) is not "," | "or" => (:leave, rest)
    "break" if is_complete(skipping(rest, ["out", "of", "the", "loop"])) => (:break_loop, rest)
    "continue" if is_complete(rest) => (:continue_loop, rest)
    else => none
  }
}

// "The caller's loop" and "the caller-supplied state" are other places.
fn is_to_the_caller(rest: [Term]) -> Bool {
  begins(rest, ["to", "the", "caller"])
    and not (rest[2].touches_next and key_at(rest, 3) is "'" | "’" | "-")
}

// Whether nothing follows but a condition, unlike in "Break _text_ into lines".
pub fn is_complete(rest: [Term]) -> Bool {
  rest.is_empty() or headers.begins_branch(skipping(rest, [","]))
}

fn definition(terms: [Term]) -> (Action, [Term])? {
  claim if result is some((found, operands)) {
    is_tail(operands, terms) and every name: Text {
      if holds(terms, name) {
        holds(operands, name) or (found is :define(defined) and defined.has(name))
      }
    }
  }

  end = try terms.find_where(term => not is_in_name_list(term))
  names = names_in(terms[..end])
  if names.is_empty() or terms[end].key != "be" { return none }
  (:define(names), terms[end..])
}

// As in "_a_, _b_ and _c_", "(_a_, _b_)" or "_key_ → _value_".
pub fn is_in_name_list(term: Term) -> Bool {
  (term.is_names and term.key != "[") or term.key is "," | "and" | "→"
}

fn jump(terms: [Term]) -> (Action, [Term])? {
  place = skipping(terms, ["back"])
  if key_at(place, 0) != "to" { return none }
  target = skipping(skipping(place[1..], ["the", "step", "labeled"]), ["step"])
  if target.first() is some(first) and first.token.kind == :reference {
    return (:jump(first.token), terms)
  }

  if key_at(place, 1) == "step" { (:jump(none), terms) } else { none }
}
