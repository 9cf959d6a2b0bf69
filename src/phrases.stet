// A phrase is a sentence, or a part of one that a semicolon or ", otherwise" sets off. The stock
// phrases are in actions.stet and headers.stet, and whatever they don't recognize is prose.
import ./actions
import ./headers
import ./joints
import ./marks { Token, has_variable }
import ./other_values
import ./sentences
import ./terms { Term, holds, is_tail, key_at, key_of, skipping }

// `terms` is never empty.
pub data Phrase { terms: List<Term>, start: Start }

pub type Start =
  | step
  | mid_sentence
  | sentence
  | list_item  // a sentence at a bullet, in a list that a header such as "While _a_:" may lead to

// Whether a sentence ends before it.
pub fn Phrase.begins_sentence(self) -> Bool { @start is :sentence | :list_item }

pub spec fn any_holds(phrases: [Phrase], name: Text) -> Bool {
  any phrase in phrases { holds(phrase.terms, name) }
}

// Splits a step's wording into phrases. A Let or a Return keeps its listed values in its own.
pub fn split(wording: [Token]) -> List<Phrase> {
  claim every name: Text {
    if has_variable(wording, name) { any_holds(result, name) }
  }

  other_values.join_listed(sentences.split(wording))
}

pub fn begins_stock_phrase(terms: [Term]) -> Bool {
  headers.begins_branch_or_loop(terms) or actions.parse(terms) is not none
}

// Whether wording neither begins with a stock phrase nor has one joined on.
pub fn is_all_prose(terms: [Term]) -> Bool {
  not begins_stock_phrase(terms) and joints.cut(terms).rest.is_empty()
}

// Its first word rules out most steps, which then needn't be split.
pub fn begins_with_else(wording: [Token]) -> Bool {
  wording.first_where(token => token.kind == :word) is some(word)
    and key_of(word) is "else" | "otherwise"
    and split(wording)[0].is_alternative()
}

pub fn Phrase.is_alternative(self) -> Bool { after_otherwise(@terms) is not none }

// If `terms` begin with Else or Otherwise, returns its body. A remark in parentheses may stand
// before a stock phrase, as in "Otherwise (it's odd): return".
pub fn after_otherwise(terms: [Term]) -> [Term]? {
  claim if result is some(body) { is_tail(body, terms) }

  if key_at(terms, 0) is not "else" | "otherwise" { return none }
  rest = skipping(terms[1..], [","])
  start = rest.find_where(term => term.key is not "(" | "," | ":" | "do") else return rest
  body = rest[start..]

  // In "otherwise (_a_ + 1) if _b_", the parentheses are a value.
  is_stock = if headers.begins_branch(body) {
    headers.begins_if_with_body(body)
  } else {
    begins_stock_phrase(body)
  }

  if is_stock { body } else { rest }
}
