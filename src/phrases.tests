fn terms_of(wording: Str) -> List<Term> { split(marks.tokenize(wording, 1))[0].terms }

fn keys(terms: [Term]) -> Text { terms.map(term => term.key).join(" ") }

fn phrases_of(wording: Str) -> List<Text> {
  split(marks.tokenize(wording, 1)).map(phrase => keys(phrase.terms))
}

fn action_of(wording: Str) -> Action? { action(terms_of(wording))?.0 }

fn body_of(wording: Str) -> Text { keys(cut_header(terms_of(wording)).1) }

fn loop_of(wording: Str) -> Text {
  parts = for_each(terms_of(wording))
  outer = parts.outer_uses.map(token => token.text).join(" ")
  inner = parts.inner_uses.map(token => token.text).join(" ")
  "{outer} | {parts.names.join(" ")} | {inner}".trim()
}

expect phrases_of("A; b. C, otherwise d.") == ["a", "b", "c", "otherwise d"]
expect phrases_of("A (b; c. D), i.e. return _r_.Key") == ["a ( , i . e . return _r_ . key"]
expect phrases_of("A. NOTE: b. Return; c") == ["a", "note"]
expect phrases_of("A, Note: b; c") == ["a , note"] and phrases_of("A NOTE: b; c") == ["a note"]
expect phrases_of("A note: b; c") == ["a note : b", "c"]
expect phrases_of(";. ;") == []

expect action_of("Let _x_ be _y_.") == :define(["_x_"])
expect action_of("let _a_, _b_, and _c_ be 0") == :define(["_a_", "_b_", "_c_"])
expect action_of("Let (_a_, _b_) be _pair_") == :define(["_a_", "_b_"])
expect action_of("Break out of the loop.") == :break_loop
expect action_of("Continue if _x_ is 0.") == :continue_loop
expect action_of("Go to step 3.") == :jump(none)

test "returns and jumps have several wordings" {
  expect action_of(each("Return.", "Return ? @F(_x_).", "Throw a *TypeError*.")) == :leave

  lead = each("Go to step", "Go back to", "Jump to the step labeled", "Return to step")
  expect action_of("{lead} [#a].") is some(:jump(some(target))) and target.text == "[#a]"
}

test "wording that only resembles a stock phrase is prose" {
  wording = each(
    "Let _x_ run.",
    "Let _r_.[[Key]] be 1.",
    "Let be.",
    "Let _list_[_i_] be 1.",
    "Let (the _x_ value) be 1.",
    "Break _text_ into lines.",
    "Continue reading _file_.",
    "Go to the next page.",
    "Return to the top.",
    "Returns vary.",
    "`Return` is a key.",
    "\"Return\" is a key.",
  )
  expect action_of(wording) is none
}

fn may_not_happen(wording: Str) -> Bool {
  is_conditional(action_of(wording) else panic("not an action"), terms_of(wording))
}

expect may_not_happen("Throw an error unless _x_ is 0.")
expect may_not_happen("Return 0 if any *true* value is left.")
expect may_not_happen("Return 0 if any (nonzero) value is left.")
expect may_not_happen("Return 1 or 2 if _x_ is 0.")
expect may_not_happen("Go to step [#a], or wait if _x_ is 0.")
expect not may_not_happen("Return 1 if _x_ is 0, and 2 otherwise.")
expect not may_not_happen("Return \"if\" (if you like).")
expect not may_not_happen("Return the last — if any — of _x_.")
expect not may_not_happen("Break if any.")

expect body_of("If _a_, _b_, or _c_ is 0, return 1.") == "return 1"
expect body_of("If _a_, set _b_ to 1, and then break.") == "break"
expect body_of("If _c_ is one of break, continue, return, or throw, then") == ""
expect body_of("If @F(_a_, return 1) is \"x, return 1\", then") == ""
expect body_of("Repeat, while _a_, let _b_ be 1.") == "let _b_ be 1"

expect is_endless(terms_of("Repeat,")) and is_endless(terms_of("Repeat forever:"))
expect not is_endless(terms_of("Repeat, until _x_,")) and not is_endless(terms_of("Repeat 3 times"))

expect loop_of("For each element _x_ of @F(_list_), do") == "_list_ | _x_ |"
expect loop_of("For each _k_ → _v_ in _map_ whose _v_ is 0") == "_map_ | _k_ _v_ | _v_"
expect loop_of("For each integer _i_ such that _i_ < _n_") == "| _i_ | _i_ _n_"
expect loop_of("For each element of _list_") == "_list_ |  |"
expect loop_of("For each line after _start_") == "_start_ |  |"
expect loop_of("For each item (see _kind_) of _list_") == "_kind_ _list_ |  |"
