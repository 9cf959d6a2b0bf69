import ./helpers { keys, terms_of }

fn phrases_of(wording: Str) -> List<Text> {
  split(marks.tokenize(wording, 1)).map(phrase => keys(phrase.terms))
}

fn body_of(wording: Str) -> Text { keys(cut_header(terms_of(wording)).1) }

fn loop_of(wording: Str) -> Text {
  parts = for_each(terms_of(wording))
  outer = parts.outer_uses.map(token => token.text).join(" ")
  inner = parts.inner_uses.map(token => token.text).join(" ")
  "{outer} | {parts.names.join(" ")} | {inner}".trim()
}

expect phrases_of("A; b. C, otherwise d.") == ["a", "b", "c", "otherwise d"]
expect phrases_of("A (b; c. D), i.e. return _r_.Key") == ["a ( , i . e . return _r_ . key"]
expect phrases_of("A. NOTE: b. Return; c") == ["a", "note"]
expect phrases_of("A, Note: b; c") == ["a , note"] and phrases_of("A NOTE: b; c") == ["a note"]
expect phrases_of("A note: b; c") == ["a note : b", "c"]
expect phrases_of(";. ;") == []

fn may_not_happen(wording: Str) -> Bool {
  terms = terms_of(wording)
  (action, _) = actions.parse(terms) else panic("not an action")
  is_conditional(action, terms)
}

expect may_not_happen("Throw an error unless _x_ is 0.")
expect may_not_happen("Return 0 if any *true* value is left.")
expect may_not_happen("Return 0 if any (nonzero) value is left.")
expect may_not_happen("Return 1 or 2 if _x_ is 0.")
expect may_not_happen("Go to step [#a], or wait if _x_ is 0.")
expect not may_not_happen("Return 1 if _x_ is 0, and 2 otherwise.")
expect not may_not_happen("Return \"if\" (if you like).")
expect not may_not_happen("Return the last — if any — of _x_.")
expect not may_not_happen("Break if any.")

expect body_of("If _a_, _b_, or _c_ is 0, return 1.") == "return 1"
expect body_of("If _a_, set _b_ to 1, and then break.") == "break"
expect body_of("If _c_ is one of break, continue, return, or throw, then") == ""
expect body_of("If @F(_a_, return 1) is \"x, return 1\", then") == ""
expect body_of("Repeat, while _a_, let _b_ be 1.") == "let _b_ be 1"

expect is_endless(terms_of("Repeat,")) and is_endless(terms_of("Repeat forever:"))
expect not is_endless(terms_of("Repeat, until _x_,")) and not is_endless(terms_of("Repeat 3 times"))

expect loop_of("For each element _x_ of @F(_list_), do") == "_list_ | _x_ |"
expect loop_of("For each _k_ → _v_ in _map_ whose _v_ is 0") == "_map_ | _k_ _v_ | _v_"
expect loop_of("For each integer _i_ such that _i_ < _n_") == "| _i_ | _i_ _n_"
expect loop_of("For each element of _list_") == "_list_ |  |"
expect loop_of("For each line after _start_") == "_start_ |  |"
expect loop_of("For each item (see _kind_) of _list_") == "_kind_ _list_ |  |"
