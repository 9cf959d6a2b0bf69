import ./helpers { in_any_case, keys, shape, terms_of, warnings_about }

fn body_of(wording: Str) -> Text { keys(cut(terms_of(wording)).1) }

expect body_of("If _a_, _b_, or _c_ is 0, return 1.") == "return 1"
expect body_of("If _a_, set _b_ to 1, and then break.") == "break"
expect body_of("If _c_ is one of break, continue, return, or throw, then") == ""
expect body_of("If @F(_a_, return 1) is \"x, return 1\", then") == ""
expect body_of("Repeat, while _a_, let _b_ be 1.") == "let _b_ be 1"

expect is_endless(terms_of("Repeat,")) and is_endless(terms_of("Repeat forever:"))
expect not is_endless(terms_of("Repeat, until _x_,")) and not is_endless(terms_of("Repeat 3 times"))

test "\"Repeat the following steps\" means what Repeat does, whatever is around it" {
  before = each("", "Wait. ", "If _a_, ", "Otherwise, ", "Optionally ", "Assert: We ")
  after = each(":", ",", " until _a_:", " 3 times:", " while _a_:", ": let _x_ be 1.")
  step = "1. {before}${after}{each("", "\n  1. Break.")}"
  expect shape(step.replace("$", in_any_case("Repeat the following steps")))
    == shape(step.replace("$", "Repeat"))
}

expect shape("1. Repeat the following steps, while _a_:\n  1. Wait.")
  == "counted_loop >counted_loop_a_ >>prose"

test "\"Repeat the following steps:\" runs at least once" {
  steps = "1. Repeat the following steps:\n  1. Let _n_ be 1.\n  1. If _p_, break.\n1. Return _n_."
  expect warnings_about(steps) == []
}
