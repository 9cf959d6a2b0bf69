import ./helpers { keys, terms_of }

fn phrases_of(wording: Str) -> List<Text> {
  split(marks.tokenize(wording, 1)).map(phrase => keys(phrase.terms))
}

expect phrases_of("A; b. C, otherwise d.") == ["a", "b", "c", "otherwise d"]
expect phrases_of("A (b; c. D), i.e. return _r_.Key") == ["a ( , i . e . return _r_ . key"]
expect phrases_of("A. NOTE: b. Return; c") == ["a", "note"]
expect phrases_of("A, Note: b; c") == ["a , note"] and phrases_of("A NOTE: b; c") == ["a note"]
expect phrases_of("A note: b; c") == ["a note : b", "c"]
expect phrases_of(";. ;") == []

fn may_not_happen(wording: Str) -> Bool {
  terms = terms_of(wording)
  (action, _) = actions.parse(terms) else panic("not an action")
  is_conditional(action, terms)
}

expect may_not_happen("Throw an error unless _x_ is 0.")
expect may_not_happen("Return 0 if any *true* value is left.")
expect may_not_happen("Return 0 if any (nonzero) value is left.")
expect may_not_happen("Return 1 or 2 if _x_ is 0.")
expect may_not_happen("Go to step [#a], or wait if _x_ is 0.")
expect not may_not_happen("Return 1 if _x_ is 0, and 2 otherwise.")
expect not may_not_happen("Return \"if\" (if you like).")
expect not may_not_happen("Return the last — if any — of _x_.")
expect not may_not_happen("Break if any.")
