// Finds the names that "such that" brings in, as in "there exists an integer _i_ such that _i_ >
// 0". Those are local to a stretch of wording, and aren't uses there.
import ./conditions
import ./marks { Token, has_variable }
import ./phrases { Phrase, Term, any_holds, begins, key_at }

// Whether a step has the word "such", and is read as having a local of this name.
pub spec fn brings_in(wording: [Token], name: Text) -> Bool {
  opaque

  (any token in wording { is_such(token) })
    and if split(wording) returns found { has_local(found, name) }
}

spec fn has_local(wording: [Phrase], name: Text) -> Bool {
  any phrase in wording {
    any term in phrase.terms { has_variable(term.locals, name) }
  }
}

fn is_such(token: Token) -> Bool { token.text.equals_no_case_ascii("such") }

// Splits a step's wording into phrases, and sets their locals apart from their other variables.
pub fn split(wording: [Token]) -> List<Phrase> {
  claim every name: Text {
    if has_variable(wording, name) {
      any_holds(result, name)
        or ((any token in wording { is_such(token) }) and has_local(result, name))
    }
  }

  var found = phrases.split(wording)
  if not wording.any(is_such) { return found }
  for edit phrase in found {
    for at, locals in find_locals(phrase.terms) { phrase.terms[at].set_apart(locals) }
  }

  found
}

// Says for each term of a phrase which of its variables are locals.
fn find_locals(terms: [Term]) -> List<Set<Text>> {
  var finder = Finder { is_sought: find_sought(terms), phrase_size: terms.size }
  var rest = phrases.after_otherwise(terms) else terms
  finder.read_clause(terms[..terms.size - rest.size], rest)
  while not rest.is_empty() {
    decreases rest.size

    next = conditions.after_clause(rest)
    finder.read_clause(rest[..rest.size - next.size], next)
    rest = next
  }

  finder.locals
}

// Its positions count from the start of a phrase.
type Finder {
  is_sought: List<Bool>,
  phrase_size: Size,
  locals: List<Set<Text>> = [],   // for each term so far
  ends: Map<Text, Size> = Map(),  // where each sought name can no longer be used
}

fn Finder.read_clause(edit self, clause: [Term], rest: [Term]) {
  start = @locals.size
  var scope_ends = List.filled(clause.size, @phrase_size)
  for condition in conditions.find(clause, rest) {
    scope_ends[condition.start..condition.end].fill(start + condition.end)
  }

  for offset, term in clause {
    at = start + offset
    if term.key == ";" { @ends.clear() }
    if @is_sought[at] {
      edit end = @ends.get_or_insert(term.variables[0].text, 0)
      end = max(end, scope_ends[offset])
    }

    var locals = Set.of(term.asserts_sought)
    for variable in term.variables {
      if @ends.get(variable.text) is some(end) and at < end { locals.add(variable.text) }
    }

    @locals.push(locals)
  }
}

// The names that an assertion seeks before it uses them. It has no conditions, so each is a local
// to its end.
pub fn sought_in_assertion(asserted: [Term]) -> List<Text> {
  if not asserted.any(term => term.key == "such") { return [] }
  is_sought = find_sought(asserted)
  var seen = Set<Text>(), names = List<Text>()
  for at, term in asserted {
    for variable in term.variables {
      if seen.add(variable.text) and is_sought[at] { names.push(variable.text) }
    }
  }

  names
}

// Says for each term whether it's a sought name.
fn find_sought(terms: [Term]) -> List<Bool> {
  var found = List.filled(terms.size, false), is_searching = false
  var waiting = List<Size>()  // These are sought if "such that" is still to come.
  for at, term in terms {
    if is_searching and term.is_variable() { waiting.push(at) }
    is_searching = opens_search(terms[at..]) or (is_searching and may_precede_name(term))
    if term.key is "," | ";" { waiting.clear() }
    if begins(terms[at..], ["such", "that"]) {
      for sought in replace(edit waiting, []) { found[sought] = true }
    }
  }

  found
}

fn opens_search(terms: [Term]) -> Bool {
  match terms[0].key {
    "there" => key_at(terms, 1) is "exists" | "is" or begins(terms[1..], ["does", "not", "exist"])
    "smallest" | "largest" => true
    "contain" | "contains" => key_at(terms, 1) is "a" | "an"
    else => false
  }
}

fn may_precede_name(term: Term) -> Bool {
  term.key is "-" | "\u{2010}" | "\u{2011}"
    or (term.is_word() and term.key is not "of" | "in" | "from" | "to" | "than")
}
