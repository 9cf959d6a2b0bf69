// Recognizes the stock phrases. Whatever isn't recognized here is prose.
import ./actions { Action }
import ./conditions
import ./headers
import ./joints
import ./marks { Token, has_variable }
import ./sentences
import ./terms { Term, begins, holds, is_tail, key_at, key_of, skipping }

pub spec fn any_holds(phrases: [Phrase], name: Text) -> Bool {
  any phrase in phrases { holds(phrase.terms, name) }
}

// `terms` is never empty.
pub data Phrase { terms: List<Term>, start: Start }

pub type Start =
  | step
  | mid_sentence
  | sentence
  | list_item  // a sentence at a bullet, in a list that a header such as "While _a_:" may lead to

// Whether a sentence ends before it.
pub fn Phrase.begins_sentence(self) -> Bool { @start is :sentence | :list_item }

// Splits a step's wording into phrases: between sentences, at a semicolon and before ", otherwise".
// But a Let or a Return keeps its other values, each after a semicolon. No other phrase has one.
pub fn split(wording: [Token]) -> List<Phrase> {
  claim every name: Text {
    if has_variable(wording, name) { any_holds(result, name) }
  }

  pieces = sentences.split(wording)
  is_other_value = find_other_values(pieces)
  spec all = pieces
  var phrases = List<Phrase>()
  for at, piece in take pieces {
    invariant every name: Text {
      if any_holds(all[..at], name) { any_holds(phrases, name) }
    }

    if is_other_value[at] {
      edit terms = phrases[phrases.size - 1].terms
      terms.push(Term.implied(";", :symbol, piece.terms[0].token.line))
      terms += piece.terms
    } else {
      phrases.push(piece)
    }
  }

  phrases
}

// Says for each piece whether it's another value for a Let or a Return. In "Let _x_ be 1 if _a_; 2
// if _b_; 3 otherwise", the last two are. Without the "3 otherwise", neither would be. Only a Let
// may have "otherwise 3" instead.
fn find_other_values(pieces: [Phrase]) -> List<Bool> {
  var found = List.filled(pieces.size, false)
  for first in 1..pieces.size {
    if pieces[first].begins_sentence() { continue }
    chooser = unfinished_choice(pieces[first - 1].terms) else continue
    var unmarked = first
    for at in first..pieces.size {
      piece = pieces[at]
      value = joints.cut(after_otherwise(piece.terms) else piece.terms)
      if piece.begins_sentence() or not is_value(value.own) { break }
      if piece.is_alternative() and chooser is :leave { break }
      if piece.is_alternative() or is_last_value(value.own) {
        for value_at in unmarked..=at { found[value_at] = true }
        unmarked = at + 1
      }

      if not value.rest.is_empty() or not conditions.has_open_condition(value.own) { break }
    }
  }

  found
}

// The last thing that a piece does, if it's a Let or a Return that has a value and a condition.
fn unfinished_choice(piece: [Term]) -> Action? {
  var last = after_otherwise(piece) else piece
  loop {
    decreases last.size

    is_header = headers.begins_branch_or_loop(last)
    rest = if is_header { headers.cut(last).1 } else { joints.cut(last).rest }
    if rest.is_empty() { break }
    last = rest
  }

  (found, _) = try actions.parse(last)
  has_value = found is :define(_)
    or (found is :leave
      and last[0].key == "return"
      and not actions.is_complete(skipping(last[1..], ["to", "the", "caller"])))
  if has_value and conditions.has_open_condition(last) { found } else { none }
}

// As "2 otherwise" is, and "continue otherwise" isn't.
fn is_last_value(terms: [Term]) -> Bool {
  conditions.find_last_otherwise(terms) is some(end)
    and conditions.follows_value(terms, end)
    and is_all_prose(terms[..end])
}

// An "otherwise:" or an "otherwise, do" that leads to substeps or a stock phrase has no value.
fn is_value(terms: [Term]) -> Bool {
  start = terms.find_where(term => not headers.can_end_header(term)) else return false
  not begins_stock_phrase(terms[start..])
}

// Its first word rules out most steps, which then needn't be split.
pub fn begins_with_else(wording: [Token]) -> Bool {
  wording.first_where(token => token.kind == :word) is some(word)
    and key_of(word) is "else" | "otherwise"
    and split(wording)[0].is_alternative()
}

pub fn begins_stock_phrase(terms: [Term]) -> Bool {
  headers.begins_branch_or_loop(terms) or actions.parse(terms) is not none
}

// Whether wording neither begins with a stock phrase nor has one joined on.
pub fn is_all_prose(terms: [Term]) -> Bool {
  not begins_stock_phrase(terms) and joints.cut(terms).rest.is_empty()
}

pub fn Phrase.is_alternative(self) -> Bool { after_otherwise(@terms) is not none }

// Whether this and the next phrase begin a later sentence such as "Return the first, if any;
// otherwise _x_", whose Otherwise isn't for an If in an earlier one.
pub fn Phrase.returns_or_else(self, next: Phrase) -> Bool {
  other = after_otherwise(next.terms) else return false
  @begins_sentence()
    and not next.begins_sentence()
    and actions.parse(@terms) is some((:leave, _))
    and not conditions.has_open_condition(@terms)
    and (any at, term in @terms { term.key == "when" or begins(@terms[at..], ["if", "any"]) })
    and (is_value(other) or actions.parse(other) is some((:leave, _)))
}

// If `terms` begin with Else or Otherwise, returns its body. A remark in parentheses may stand
// before a stock phrase, as in "Otherwise (it's odd): return".
pub fn after_otherwise(terms: [Term]) -> [Term]? {
  claim if result is some(body) { is_tail(body, terms) }

  if key_at(terms, 0) is not "else" | "otherwise" { return none }
  rest = skipping(terms[1..], [","])
  start = rest.find_where(term => term.key is not "(" | "," | ":" | "do") else return rest
  body = rest[start..]

  // In "otherwise (_a_ + 1) if _b_", the parentheses are a value.
  is_stock = if headers.begins_branch(body) {
    headers.begins_if_with_body(body)
  } else {
    begins_stock_phrase(body)
  }

  if is_stock { body } else { rest }
}
