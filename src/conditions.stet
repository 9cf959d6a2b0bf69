// Finds the conditions in a phrase: where they begin and end, and whether they can keep an action
// from happening.
import ./actions { Action }
import ./headers
import ./joints
import ./marks
import ./phrases
import ./terms { Term, begins, key_at, skipping }

// "As if by a getter" isn't a condition, and nor is the end of "its last element, if any".
pub fn is_condition_at(terms: [Term], at: Size) -> Bool {
  if key_at(terms, at) != "if" { return key_at(terms, at) == "unless" }
  if at > 0 and terms[at - 1].key == "as" { return false }
  not (key_at(terms, at + 1) == "any" and begins_with_punctuation(terms[at + 2..]))
}

// The end counts as punctuation, and a remark in parentheses is passed over.
fn begins_with_punctuation(terms: [Term]) -> Bool {
  key_at(skipping(terms, ["("]), 0) is "" | "," | ";" | "." | ":" | "!" | "?" | "…" | "-" | "–"
    | "—"
}

// Whether a condition decides if an action happens at all, as in "Return 0 if _x_ is empty". In
// "Return 1, or 0 if _x_ is empty", it only chooses the value.
pub fn is_conditional(action: Action, terms: [Term]) -> Bool {
  condition = open_condition(terms) else return false
  is_choice = any at in 0..condition { begins(terms[at..], [",", "or"]) }
  not (is_choice and action is :define(_) | :leave)
}

pub fn has_open_condition(terms: [Term]) -> Bool { open_condition(terms) is not none }

// Where the first condition begins. It's none if the wording also says what happens when that's
// false, by a last "otherwise" or by listed values after a semicolon.
fn open_condition(terms: [Term]) -> Size? {
  if ends_in_otherwise(terms) or terms.any(term => term.key == ";") { return none }
  for at in 0..terms.size {
    if is_condition_at(terms, at) { return at }
  }

  none
}

// As "0 if _x_ is empty, and 1 otherwise (see below)" does. As the very last word, any "otherwise"
// counts, even that of "unless told otherwise". Before a remark, only one that's a value's does.
fn ends_in_otherwise(terms: [Term]) -> Bool {
  find_last_otherwise(terms) is some(at) and (at == terms.size - 1 or follows_value(terms, at))
}

// An "otherwise" that nothing follows but remarks in parentheses.
pub fn find_last_otherwise(terms: [Term]) -> Size? {
  last = try terms.find_last_where(term => term.key != "(")
  if terms[last].key == "otherwise" { last } else { none }
}

// Whether the "otherwise" at `at` follows a value, and isn't part of a condition.
pub fn follows_value(terms: [Term], at: Size) -> Bool {
  start = terms[..at].find_last_where(term => term.key is "," | "and" | "or") else 0
  not any before in start..at { is_condition_at(terms, before) }
}

// `start` is the position of its If, Unless or loop word.
pub data Condition { start: Size, end: Size }

// What follows the first clause of `terms`: an action, prose, or a header with the prose after it.
pub fn after_clause(terms: [Term]) -> [Term] {
  claim result.is_empty() or result.size < terms.size

  if not headers.begins_branch_or_loop(terms) { return joints.cut(terms).rest }
  body = headers.cut(terms).1
  if phrases.begins_stock_phrase(body) { body } else { joints.cut(body).rest }
}

// Lists the conditions in a clause, in order. `rest` is what follows it in its phrase. A header can
// end later than its condition, since it takes in the prose of "If _a_ is 0, log _a_".
pub fn find(clause: [Term], rest: [Term]) -> List<Condition> {
  var found = List<Condition>()
  if headers.begins_branch_or_loop(clause) {
    end = find_end(clause, headers.start_of_condition(clause), has_no_prose(clause, rest))
    found.push(Condition { start: 0, end })
  }

  for start in 0..clause.size {
    if start >= (found.last()?.end else 0) and is_condition_at(clause, start) {
      found.push(Condition { start, end: find_end(clause, start + 1, false) })
    }
  }

  found
}

// Whether a header plainly leads straight to substeps or an action, whatever commas it has.
fn has_no_prose(header: [Term], rest: [Term]) -> Bool {
  last = key_at(header, header.size - 1)
  leads_on = if rest.is_empty() {
    last is "," | "then" | "do"
  } else {
    last == "," and actions.parse(rest) is not none
  }

  leads_on and not has_open_condition(header[1..])
}

fn find_end(clause: [Term], start: Size, passes_commas: Bool) -> Size {
  for at in start..clause.size {
    if not can_end_at(clause, at) { continue }
    if clause[at].key != "," or not (passes_commas or carries_on(clause[at + 1..])) { return at }
  }

  clause.size
}

fn can_end_at(terms: [Term], at: Size) -> Bool {
  next = key_at(terms, at + 1)
  match terms[at].key {
    ";" | ":" | "then" => true
    "," => not (terms[at].touches_next and marks.is_number(next))  // as in 1,000
    "do" => next != "not"
    else => false
  }
}

// Whether what follows a comma is more of a condition, and not an instruction or another value.
fn carries_on(rest: [Term]) -> Bool {
  if key_at(rest, 0) is "is" | "are" | "has" | "contains" | "which" | "whose" | "such" {
    return true
  }

  is_joined = key_at(rest, 0) is "and" | "or" | "but" | "nor"
  var end: Size = 0
  while end < rest.size and not can_end_at(rest, end) {
    decreases rest.size - end

    end += 1
  }

  // In "If _a_ is 0, the result is 1", nothing else is left to be the body.
  if end == rest.size and not is_joined { return false }
  words = rest[Int(is_joined)..end]
  first = words.first() else return false
  is_value = words.any(term => term.key is "otherwise" | "else") or has_open_condition(words[1..])
  not is_value and (rest[0].key == "or" or words.size == 1 or not may_be_verb(first))
}

fn may_be_verb(term: Term) -> Bool {
  term.is_word() and not marks.is_number(term.key) and not statement_openers.has(term.key)
}

// No instruction begins with one of these.
const statement_openers: List<Text> = [
  "a", "an", "the", "there", "it", "its", "this", "that", "each", "every", "all", "any", "some",
  "no", "not", "none", "both", "either", "neither", "if", "unless", "where",
]
