// Recognizes the two shapes in which a step gives other values. They can't be read alike:
//
// - Listed values answer an open condition, as in "Return 1 if _a_; 2 otherwise". Without them, the
//   Let or Return might not happen, so they're joined to its phrase. Each is prose.
// - A fallback follows a Return that happens anyway, as in "Return the first, if any; otherwise
//   _x_". It may hold stock phrases, which have to be checked in order. So it stays a phrase of its
//   own, and clauses.stet nests it in the Return.
import ./actions { Action }
import ./conditions
import ./headers
import ./joints
import ./phrases { Phrase, any_holds }
import ./terms { Term, begins, skipping }

// Joins each listed value to the phrase before it, after a semicolon, even if the author wrote a
// comma. No other phrase has a semicolon in it, so that's how listed values are known afterward.
pub fn join_listed(take pieces: List<Phrase>) -> List<Phrase> {
  claim every name: Text {
    if any_holds(old pieces, name) { any_holds(result, name) }
  }

  is_listed = find_listed(pieces)
  spec all = pieces
  var joined = List<Phrase>()
  for at, piece in take pieces {
    invariant every name: Text {
      if any_holds(all[..at], name) { any_holds(joined, name) }
    }

    if is_listed[at] {
      edit terms = joined[joined.size - 1].terms
      terms.push(Term.implied(";", :symbol, piece.terms[0].token.line))
      terms += piece.terms
    } else {
      joined.push(piece)
    }
  }

  joined
}

// Says for each piece whether it's a listed value. In "Let _x_ be 1 if _a_; 2 if _b_; 3 otherwise",
// the last two are. Without the "3 otherwise", neither would be. Only a Let may have "otherwise 3"
// instead.
fn find_listed(pieces: [Phrase]) -> List<Bool> {
  var found = List.filled(pieces.size, false)
  for first in 1..pieces.size {
    if pieces[first].begins_sentence() { continue }
    chooser = unfinished_choice(pieces[first - 1].terms) else continue
    var unmarked = first
    for at in first..pieces.size {
      piece = pieces[at]
      value = joints.cut(phrases.after_otherwise(piece.terms) else piece.terms)
      if piece.begins_sentence() or not is_value(value.own) { break }
      if piece.is_alternative() and chooser is :leave { break }
      if piece.is_alternative() or is_last_value(value.own) {
        for value_at in unmarked..=at { found[value_at] = true }
        unmarked = at + 1
      }

      if not value.rest.is_empty() or not conditions.has_open_condition(value.own) { break }
    }
  }

  found
}

// The last thing that a piece does, if it's a Let or a Return that has a value and a condition.
fn unfinished_choice(piece: [Term]) -> Action? {
  var last = phrases.after_otherwise(piece) else piece
  loop {
    decreases last.size

    is_header = headers.begins_branch_or_loop(last)
    rest = if is_header { headers.cut(last).1 } else { joints.cut(last).rest }
    if rest.is_empty() { break }
    last = rest
  }

  (found, _) = try actions.parse(last)
  has_value = found is :define(_)
    or (found is :leave
      and last[0].key == "return"
      and not actions.is_complete(skipping(last[1..], ["to", "the", "caller"])))
  if has_value and conditions.has_open_condition(last) { found } else { none }
}

// As "2 otherwise" is, and "continue otherwise" isn't.
fn is_last_value(terms: [Term]) -> Bool {
  conditions.find_last_otherwise(terms) is some(end)
    and conditions.follows_value(terms, end)
    and phrases.is_all_prose(terms[..end])
}

// Whether a phrase begins a later sentence with a Return whose "if any" or "when" shows that `next`
// is its fallback, and not the Else of an If in an earlier sentence.
pub fn announces_fallback(phrase: Phrase, next: Phrase) -> Bool {
  other = phrases.after_otherwise(next.terms) else return false
  terms = phrase.terms
  phrase.begins_sentence()
    and not next.begins_sentence()
    and actions.parse(terms) is some((:leave, _))
    and not conditions.has_open_condition(terms)
    and (any at, term in terms { term.key == "when" or begins(terms[at..], ["if", "any"]) })
    and (is_value(other) or actions.parse(other) is some((:leave, _)))
}

// An "otherwise:" or an "otherwise, do" that leads to substeps or a stock phrase has no value.
fn is_value(terms: [Term]) -> Bool {
  start = terms.find_where(term => not headers.can_end_header(term)) else return false
  not phrases.begins_stock_phrase(terms[start..])
}
