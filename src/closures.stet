// Recognizes a step that makes a closure, as "Let _f_ be a closure with parameters (_v_) that
// captures _a_ and performs the following steps" does.
import ./marks { Token }
import ./phrases { Phrase, any_holds }
import ./signature { Arity }
import ./terms { Term, begins, names_in, variables_in }

pub data Closure {
  parameters: List<Text>,
  captures: List<Text>,  // These keep their values from outside, so none is also a parameter.
  arity: Arity?,         // none if no heading could have its list of parameters
}

// Where a closure's "with parameters (…)" or "with no parameters" stands. Each is three terms.
type Opening { phrase: Size, start: Size }

const opening_size = 3

// If a step makes a closure, puts one term in place of its opening words and its parameters. That
// term uses the captures, so they're checked in whichever clause makes the closure. `wording` was
// split from `tokens`.
pub fn extract(edit wording: List<Phrase>, tokens: [Token]) -> Closure? {
  claim every name: Text {
    if any_holds(old wording, name) {
      any_holds(wording, name) or (result is some(closure) and closure.parameters.has(name))
    }
  }

  (opening, captured) = try find(wording)
  edit terms = wording[opening.phrase].terms
  after = terms.split_off(opening.start + opening_size)
  words = terms.split_off(opening.start)
  terms.push(Term.for_closure(words[0], variables_in(captured)))
  terms += after

  // A parameter hides a capture of the same name.
  parameters = names_in(words)
  captures = Set.of(names_in(captured)).difference(Set.of(parameters)).keys()
  Closure { parameters, captures, arity: arity_of(words[opening_size - 1], tokens) }
}

// `last` ends an opening, so it's the list in parentheses or the last word of "no parameters".
fn arity_of(last: Term, tokens: [Token]) -> Arity? {
  if last.key != "(" { return Arity { fewest: 0, most: 0 } }
  signature.parse_arity(tokens[last.position()..])
}

// Returns the opening, and the terms between "captures" and "following steps".
fn find(wording: [Phrase]) -> (Opening, List<Term>)? {
  last_sentence = wording.find_last_where(phrase => phrase.begins_sentence()) else 0
  var opening: Opening? = none, captured = List<Term>()
  var pending: Opening? = none  // After any word but "closure", an opening waits for "captures".
  for phrase in last_sentence..wording.size {
    terms = wording[phrase].terms
    for start, term in terms {
      has_opening = term.is_word() and is_opening(terms[start + 1..])
      if has_opening { pending = Opening { phrase, start: start + 1 } }
      if (term.key == "captures" or (has_opening and term.key == "closure"))
          and pending.take() is some(latest) {
        opening = latest
        captured.clear()
      }

      found = opening else continue
      if begins(terms[start..], ["following", "steps"]) { return (found, captured) }
      if term.key == "captures" or not captured.is_empty() { captured.push(term) }
    }
  }

  none
}

fn is_opening(terms: [Term]) -> Bool {
  begins(terms, ["with", "parameters", "("]) or begins(terms, ["with", "no", "parameters"])
}
