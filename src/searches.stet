// Finds the names that "such that" brings in, as in "there is an _i_ such that _i_ > 0" and
// "Let _n_ be one such that _n_ > 0". Each is local to a stretch of wording, and isn't a use there.
import ./actions
import ./conditions { Condition }
import ./marks { Token, has_variable }
import ./phrases { Phrase, any_holds }
import ./terms { Term, begins, key_at }

// Whether a step has the word "such", and is read as having a local of this name.
pub spec fn brings_in(wording: [Token], name: Text) -> Bool {
  opaque

  (any token in wording { is_such(token) })
    and if split(wording) returns found { has_local(found, name) }
}

spec fn has_local(wording: [Phrase], name: Text) -> Bool {
  any phrase in wording {
    any term in phrase.terms { has_variable(term.locals, name) }
  }
}

fn is_such(token: Token) -> Bool { token.text.equals_no_case_ascii("such") }

// Splits a step's wording into phrases, and sets their locals apart from their other variables.
pub fn split(wording: [Token]) -> List<Phrase> {
  claim every name: Text {
    if has_variable(wording, name) {
      any_holds(result, name)
        or ((any token in wording { is_such(token) }) and has_local(result, name))
    }
  }

  var found = phrases.split(wording)
  if not wording.any(is_such) { return found }
  for edit phrase in found {
    for at, reading in read_phrase(phrase.terms) {
      phrase.terms[at].set_apart(reading.locals)
      phrase.terms[at].finds = reading.finds
    }
  }

  found
}

// What the searches in a phrase mean for one of its terms.
type Reading { locals: Set<Text>, finds: List<Text> = [] }

fn read_phrase(terms: [Term]) -> List<Reading> {
  var finder = Finder { is_sought: find_sought(terms), phrase_size: terms.size }
  var rest = phrases.after_otherwise(terms) else terms
  finder.read_clause(terms[..terms.size - rest.size], rest)
  while not rest.is_empty() {
    decreases rest.size

    next = conditions.after_clause(rest)
    finder.read_clause(rest[..rest.size - next.size], next)
    rest = next
  }

  finder.readings
}

// Its positions count from the start of a phrase.
type Finder {
  is_sought: List<Bool>,
  phrase_size: Size,
  readings: List<Reading> = [],   // for each term so far
  ends: Map<Text, Size> = Map(),  // where each sought name can no longer be used
}

fn Finder.read_clause(edit self, clause: [Term], rest: [Term]) {
  start = @readings.size
  spans = conditions.find(clause, rest)
  defining_end = end_of_defining(clause, spans)
  var condition_ends = List<Size?>.filled(clause.size, none)
  for span in spans { condition_ends[span.start..span.end].fill(start + span.end) }

  own_names = Set.of(names_of_let(clause))
  var own_end: Size = 0     // where those can no longer be used
  var search_end: Size = 0  // the end of the last condition that has a search
  for offset, term in clause {
    at = start + offset
    if term.key == ";" {
      @ends.clear()
      own_end = 0
    }

    scope_end = condition_ends[offset] else @phrase_size
    if @is_sought[at] {
      name = term.variables[0].text
      is_defined = offset < defining_end
      if is_defined { @readings[start].finds.push(name) }

      // A name that a condition defines is also defined in any prose that its header takes in.
      edit end = @ends.get_or_insert(name, 0)
      end = max(end, if is_defined { @phrase_size } else { scope_end })
      search_end = condition_ends[offset] else search_end
    }

    // A search in a Let's condition is made before the Let has a value.
    if at >= search_end and begins(clause[offset..], ["such", "that"]) {
      own_end = max(own_end, scope_end)
    }

    var locals = Set.of(term.asserts_sought)
    for variable in term.variables {
      is_sought = @ends.get(variable.text) is some(end) and at < end
      if is_sought or (at < own_end and own_names.has(variable.text)) { locals.add(variable.text) }
    }

    @readings.push(Reading { locals })
  }
}

fn names_of_let(clause: [Term]) -> List<Text> {
  if actions.parse(clause) is some((:define(names), _)) { names } else { [] }
}

// A sought name before this position in a clause is defined on the path where its condition holds.
fn end_of_defining(clause: [Term], spans: [Condition]) -> Size {
  is_if_or_while = key_at(clause, 0) is "if" | "while"
    or begins(clause, ["repeat", "while"])
    or begins(clause, ["repeat", ",", "while"])
  if not is_if_or_while { return 0 }
  end = spans[0].end
  clause[..end].find_where(term => term.key is "no" | "not" | "or") else end
}

// The names that an assertion seeks before it uses them. It has no conditions, so each is a local
// to its end.
pub fn sought_in_assertion(asserted: [Term]) -> List<Text> {
  if not asserted.any(term => term.key == "such") { return [] }
  is_sought = find_sought(asserted)
  var seen = Set<Text>(), names = List<Text>()
  for at, term in asserted {
    for variable in term.variables {
      if seen.add(variable.text) and is_sought[at] { names.push(variable.text) }
    }
  }

  names
}

// Says for each term whether it's a sought name.
fn find_sought(terms: [Term]) -> List<Bool> {
  var found = List.filled(terms.size, false), is_searching = false
  var waiting = List<Size>()  // These are sought if "such that" is still to come.
  for at, term in terms {
    if is_searching and term.is_variable() { waiting.push(at) }
    is_searching = opens_search(terms[at..]) or (is_searching and may_precede_name(term))
    if term.key is "," | ";" { waiting.clear() }
    if begins(terms[at..], ["such", "that"]) {
      for sought in replace(edit waiting, []) { found[sought] = true }
    }
  }

  found
}

fn opens_search(terms: [Term]) -> Bool {
  match terms[0].key {
    "there" => key_at(terms, 1) is "exists" | "is" or begins(terms[1..], ["does", "not", "exist"])
    "smallest" | "largest" => true
    "contain" | "contains" => key_at(terms, 1) is "a" | "an"
    else => false
  }
}

fn may_precede_name(term: Term) -> Bool {
  term.key is "-" | "\u{2010}" | "\u{2011}"
    or (term.is_word() and term.key is not "of" | "in" | "from" | "to" | "than")
}
