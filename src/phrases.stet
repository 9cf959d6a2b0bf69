// Recognizes the stock phrases. Whatever isn't recognized here is prose.
import unicode
import ./actions { Action }
import ./brackets { Brackets }
import ./conditions
import ./headers
import ./joints
import ./leading_ifs
import ./marks { Token, has_variable }
import ./terms { Term, begins, holds, is_tail, key_at, key_of, skipping }

pub spec fn any_holds(phrases: [Phrase], name: Text) -> Bool {
  any phrase in phrases { holds(phrase.terms, name) }
}

// `terms` is never empty.
pub data Phrase { terms: List<Term>, start: Start }

pub type Start =
  | step
  | mid_sentence
  | sentence
  | list_item  // a sentence at a bullet, in a list that a header such as "While _a_:" may lead to

// Whether a sentence ends before it.
pub fn Phrase.begins_sentence(self) -> Bool { @start is :sentence | :list_item }

// Splits a step's wording into phrases: between sentences, at a semicolon and before ", otherwise".
// But a Let or a Return keeps its other values, each after a semicolon. No other phrase has one.
pub fn split(wording: [Token]) -> List<Phrase> {
  claim every name: Text {
    if has_variable(wording, name) { any_holds(result, name) }
  }

  pieces = split_at_punctuation(wording)
  is_other_value = find_other_values(pieces)
  spec all = pieces
  var phrases = List<Phrase>()
  for at, piece in take pieces {
    invariant every name: Text {
      if any_holds(all[..at], name) { any_holds(phrases, name) }
    }

    if is_other_value[at] {
      edit terms = phrases[phrases.size - 1].terms
      terms.push(Term.implied(";", :symbol, piece.terms[0].token.line))
      terms += piece.terms
    } else {
      phrases.push(piece)
    }
  }

  phrases
}

// Says for each piece whether it's another value for a Let or a Return. In "Let _x_ be 1 if _a_; 2
// if _b_; 3 otherwise", the last two are. Without the "3 otherwise", neither would be. Only a Let
// may have "otherwise 3" instead.
fn find_other_values(pieces: [Phrase]) -> List<Bool> {
  var found = List.filled(pieces.size, false)
  for first in 1..pieces.size {
    if pieces[first].begins_sentence() { continue }
    chooser = unfinished_choice(pieces[first - 1].terms) else continue
    var unmarked = first
    for at in first..pieces.size {
      piece = pieces[at]
      value = joints.cut(after_otherwise(piece.terms) else piece.terms)
      if piece.begins_sentence() or not is_value(value.own) { break }
      if piece.is_alternative() and chooser is :leave { break }
      if piece.is_alternative() or is_last_value(value.own) {
        for value_at in unmarked..=at { found[value_at] = true }
        unmarked = at + 1
      }

      if not value.rest.is_empty() or not conditions.has_open_condition(value.own) { break }
    }
  }

  found
}

// The last thing that a piece does, if it's a Let or a Return that has a value and a condition.
fn unfinished_choice(piece: [Term]) -> Action? {
  var last = after_otherwise(piece) else piece
  loop {
    decreases last.size

    is_header = headers.begins_branch_or_loop(last)
    rest = if is_header { headers.cut(last).1 } else { joints.cut(last).rest }
    if rest.is_empty() { break }
    last = rest
  }

  (found, _) = try actions.parse(last)
  has_value = found is :define(_)
    or (found is :leave
      and last[0].key == "return"
      and not actions.is_complete(skipping(last[1..], ["to", "the", "caller"])))
  if has_value and conditions.has_open_condition(last) { found } else { none }
}

// As "2 otherwise" is, and "continue otherwise" isn't.
fn is_last_value(terms: [Term]) -> Bool {
  conditions.find_last_otherwise(terms) is some(end)
    and conditions.follows_value(terms, end)
    and is_all_prose(terms[..end])
}

// An "otherwise:" or an "otherwise, do" that leads to substeps or a stock phrase has no value.
fn is_value(terms: [Term]) -> Bool {
  start = terms.find_where(term => not headers.can_end_header(term)) else return false
  not begins_stock_phrase(terms[start..])
}

fn split_at_punctuation(wording: [Token]) -> List<Phrase> {
  claim every name: Text {
    if has_variable(wording, name) { any_holds(result, name) }
  }

  positions = Brackets(wording).outermost(0, wording.size)
  var phrases = List<Phrase>(), terms = List<Term>(), start = Start.step
  var is_in_assertion = false, is_in_list = false
  for index, at in positions {
    invariant every name: Text {
      if has_variable(wording[..positions.get(index) else wording.size], name) {
        any_holds(phrases, name) or holds(terms, name)
      }
    }

    next = positions.get(index + 1) else wording.size

    if begins_note(wording[at], wording.get(next), terms) {
      // A note is commentary to the end of its step, so it's all one term.
      terms.push(Term(wording[at..]))
      break
    }

    if begins_assertion(terms.last_items(2)) { is_in_assertion = true }
    if leading_ifs.is_bullet(wording, at) and terms.last_items(1).any(headers.can_end_header) {
      is_in_list = true
    }

    is_bullet = leading_ifs.is_bullet_before_if(wording, at)
    is_separator = is_bullet
      or (ends_phrase(wording, at, next, terms)
        and not (is_in_assertion and wording[at].is_symbol(",")))
    is_led_in = start != :mid_sentence and leading_ifs.follows_lead_in(wording, at, terms)
    if is_led_in { terms.retain(term => term.key is not "but" | "only" | "*") }
    if is_separator or is_led_in or leading_ifs.follows_enclosed_stop(wording, at) {
      if not terms.is_empty() {
        phrases.push(Phrase { terms: fold_assertion(replace(edit terms, [])), start })
      }

      start = if wording[at].text is "," | ";" {
        :mid_sentence
      } else if is_bullet and is_in_list {
        :list_item
      } else {
        :sentence
      }

      is_in_assertion = false
      if start == :sentence { is_in_list = false }
    }

    if is_separator { continue }
    if start != :mid_sentence and terms.is_empty() {
      terms += start_of_sentence(Term(wording[at..next]), wording[at..], wording.get(next))
    } else {
      terms.push(Term(wording[at..next]))
    }
  }

  if not terms.is_empty() { phrases.push(Phrase { terms: fold_assertion(terms), start }) }

  phrases
}

fn begins_assertion(terms: [Term]) -> Bool { begins(terms, ["assert", ":"]) }

// Makes one term of all that follows "Assert:" in a phrase, so that no stock phrase is found there.
fn fold_assertion(take terms: List<Term>) -> List<Term> {
  claim every name: Text { holds(result, name) == holds(old terms, name) }

  for start in 2..terms.size {
    if not begins_assertion(terms[start - 2..]) { continue }
    asserted = terms.split_off(start)
    terms.push(Term.for_assertion(terms[start - 2], asserted))
    break
  }

  terms
}

// How a sentence's first term is read. "When" stands for "If", and "Optionally" for "If it's
// wanted,". `wording` begins with that term.
fn start_of_sentence(take first: Term, wording: [Token], following: read Token?) -> List<Term> {
  claim every name: Text { holds(result, name) == has_variable(first.variables, name) }

  line = first.token.line
  is_optional = first.key == "optionally"
    or (first.key == "(" and wording.first_items(3).map(key_of) is [_, "optional", ")"])
  if not is_optional and first.key is not "when" | "whenever" { return [first] }

  var terms: List<Term> = [Term.implied("if", :word, line)]
  if is_optional {
    terms.push(first)
    if following?.text != "," { terms.push(Term.implied(",", :symbol, line)) }
  }

  terms
}

// Its first word rules out most steps, which then needn't be split.
pub fn begins_with_else(wording: [Token]) -> Bool {
  wording.first_where(token => token.kind == :word) is some(word)
    and key_of(word) is "else" | "otherwise"
    and split(wording)[0].is_alternative()
}

// Whether a step is all one NOTE.
pub fn is_note(wording: [Token]) -> Bool {
  first = wording.find_where(token => token.kind != :space) else return false
  begins_note(wording[first], wording[first + 1..].first_where(token => token.kind != :space), [])
}

// After other words it takes capitals, since "If _a_ has a note: return" isn't commentary.
fn begins_note(word: Token, following: read Token?, before: [Term]) -> Bool {
  following is some(mark)
    and mark.is_symbol(":")
    and key_of(word) == "note"
    and (word.text == "NOTE" or before.last()?.token.kind is none | some(:symbol))
}

// `next` is the position of the term that follows the one at `at`.
fn ends_phrase(wording: [Token], at: Size, next: Size, before: [Term]) -> Bool {
  mark = wording[at]
  if mark.is_symbol(";") { return true }
  following = wording.get(next) else return mark.is_symbol(".")
  if mark.is_symbol(",") { return key_of(following) is "otherwise" | "else" }

  // A dot with no space after it, as in "_r_.[[Key]]", never ends a sentence.
  mark.is_symbol(".") and next > at + 1 and is_full_stop(before, wording[next..])
}

// Whether a dot that has a space after it ends a sentence.
fn is_full_stop(before: [Term], after: [Token]) -> Bool {
  first = after[0].text.char_list().first() else panic("a token has a character")
  match before.last_items(3).map(term => term.key) {
    ["e", ".", "g"] | ["i", ".", "e"] | [.., "cf" | "vs" | "viz" | "resp" | "approx"] => false
    [.., "etc" | "."] => unicode.is_upper(first)
    // Any other abbreviation is known by the prose after it, as in "the max. size".
    else => not unicode.is_lower(first)
      or stock_openers.has(after[0].text)
      or leading_ifs.begins_with_word_and_if(after)
  }
}

const stock_openers: List<Text> = [
  "let", "if", "unless", "else", "otherwise", "for", "while", "repeat", "return", "throw", "go",
  "jump", "break", "continue", "when", "whenever", "optionally",
]

pub fn begins_stock_phrase(terms: [Term]) -> Bool {
  headers.begins_branch_or_loop(terms) or actions.parse(terms) is not none
}

// Whether wording neither begins with a stock phrase nor has one joined on.
pub fn is_all_prose(terms: [Term]) -> Bool {
  not begins_stock_phrase(terms) and joints.cut(terms).rest.is_empty()
}

pub fn Phrase.is_alternative(self) -> Bool { after_otherwise(@terms) is not none }

// Whether this and the next phrase begin a later sentence such as "Return the first, if any;
// otherwise _x_", whose Otherwise isn't for an If in an earlier one.
pub fn Phrase.returns_or_else(self, next: Phrase) -> Bool {
  other = after_otherwise(next.terms) else return false
  @begins_sentence()
    and not next.begins_sentence()
    and actions.parse(@terms) is some((:leave, _))
    and not conditions.has_open_condition(@terms)
    and (any at, term in @terms { term.key == "when" or begins(@terms[at..], ["if", "any"]) })
    and (is_value(other) or actions.parse(other) is some((:leave, _)))
}

// If `terms` begin with Else or Otherwise, returns its body. A remark in parentheses may stand
// before a stock phrase, as in "Otherwise (it's odd): return".
pub fn after_otherwise(terms: [Term]) -> [Term]? {
  claim if result is some(body) { is_tail(body, terms) }

  if key_at(terms, 0) is not "else" | "otherwise" { return none }
  rest = skipping(terms[1..], [","])
  start = rest.find_where(term => term.key is not "(" | "," | ":" | "do") else return rest
  body = rest[start..]

  // In "otherwise (_a_ + 1) if _b_", the parentheses are a value.
  is_stock = if headers.begins_branch(body) {
    headers.begins_if_with_body(body)
  } else {
    begins_stock_phrase(body)
  }

  if is_stock { body } else { rest }
}
