// Finds where the conditions in a phrase end. A header won't do for that, since it takes in any
// prose after its condition, as in "If _a_ is 0, log _a_".
import ./actions
import ./headers
import ./marks
import ./phrases
import ./terms { Term, key_at }

// `start` is the position of its If, Unless or loop word.
pub data Condition { start: Size, end: Size }

// What follows the first clause of `terms`: an action, prose, or a header with the prose after it.
pub fn after_clause(terms: [Term]) -> [Term] {
  claim result.is_empty() or result.size < terms.size

  if not has_header(terms) { return phrases.cut_joined(terms).rest }
  body = headers.cut(terms).1
  if phrases.begins_stock_phrase(body) { body } else { phrases.cut_joined(body).rest }
}

fn has_header(terms: [Term]) -> Bool { headers.begins_branch(terms) or headers.begins_loop(terms) }

// Lists the conditions in a clause, in order. `rest` is what follows it in its phrase.
pub fn find(clause: [Term], rest: [Term]) -> List<Condition> {
  var found = List<Condition>()
  if has_header(clause) {
    end = find_end(clause, headers.start_of_condition(clause), has_no_prose(clause, rest))
    found.push(Condition { start: 0, end })
  }

  for start in 0..clause.size {
    if start >= (found.last()?.end else 0) and phrases.is_condition_at(clause, start) {
      found.push(Condition { start, end: find_end(clause, start + 1, false) })
    }
  }

  found
}

// Whether a header plainly leads straight to substeps or an action, whatever commas it has.
fn has_no_prose(header: [Term], rest: [Term]) -> Bool {
  last = key_at(header, header.size - 1)
  leads_on = if rest.is_empty() {
    last is "," | "then" | "do"
  } else {
    last == "," and actions.parse(rest) is not none
  }

  leads_on and not phrases.has_open_condition(header[1..])
}

fn find_end(clause: [Term], start: Size, passes_commas: Bool) -> Size {
  for at in start..clause.size {
    if not can_end_at(clause, at) { continue }
    if clause[at].key != "," or not (passes_commas or carries_on(clause[at + 1..])) { return at }
  }

  clause.size
}

fn can_end_at(terms: [Term], at: Size) -> Bool {
  next = key_at(terms, at + 1)
  match terms[at].key {
    ";" | ":" | "then" => true
    "," => not (terms[at].touches_next and marks.is_number(next))  // as in 1,000
    "do" => next != "not"
    else => false
  }
}

// Whether what follows a comma is more of a condition, and not an instruction or another value.
fn carries_on(rest: [Term]) -> Bool {
  if key_at(rest, 0) is "is" | "are" | "has" | "contains" | "which" | "whose" | "such" {
    return true
  }

  is_joined = key_at(rest, 0) is "and" | "or" | "but" | "nor"
  var end: Size = 0
  while end < rest.size and not can_end_at(rest, end) {
    decreases rest.size - end

    end += 1
  }

  // In "If _a_ is 0, the result is 1", nothing else is left to be the body.
  if end == rest.size and not is_joined { return false }
  words = rest[Int(is_joined)..end]
  first = words.first() else return false
  is_value =
    words.any(term => term.key is "otherwise" | "else") or phrases.has_open_condition(words[1..])
  not is_value and (rest[0].key == "or" or words.size == 1 or not may_be_verb(first))
}

fn may_be_verb(term: Term) -> Bool {
  term.is_word() and not marks.is_number(term.key) and not statement_openers.has(term.key)
}

// No instruction begins with one of these.
const statement_openers: List<Text> = [
  "a", "an", "the", "there", "it", "its", "this", "that", "each", "every", "all", "any", "some",
  "no", "not", "none", "both", "either", "neither", "if", "unless", "where",
]
