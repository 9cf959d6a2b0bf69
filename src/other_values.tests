import ./helpers { shape, warnings_about }

test "a Return's listed values are in its clause, and its fallback is nested in it" {
  expect shape("1. Return _a_ if _b_; _c_ otherwise.") == "leave_a__b__c_"
  expect shape("1. Return _a_, if any; otherwise _c_.") == "leave_a_ >first_value >otherwise_c_"
  expect shape("1. Return _a_ when _b_; else if _c_, return 1; else, throw _d_.")
    == "leave_a__b_ >first_value >other_branch_c_ >>leave >otherwise >>leave_d_"
}

// Values that are chosen by a condition.

test "a Let that chooses its value always defines its variable" {
  value = each(
    "*true* if _p_ is 0; otherwise *false*",
    "1 if _p_ is *true*, else 2",
    "the first element of _p_, or *undefined* if _p_ is empty",
    "the last element of _p_, if any",
    "the value of _p_, as if by a getter",
  )
  expect warnings_about("1. Let _x_ be {value}.\n1. Return _x_.") == []
}

test "the other value is checked before the Let defines anything" {
  expect warnings_about("1. Let _x_ be 1 if _p_ is 0; otherwise _x_ + 1.\n1. Return _p_.")
    == ["1: _x_ isn't defined on every path that leads here"]
}

test "a Let whose condition has no other value may define nothing" {
  step = each(
    "Let _x_ be 1 if _p_ is 0.",
    "Let _x_ be 1 if _p_ is 0; otherwise, let _y_ be 2.",
    "Let _x_ be 1 if _p_ is 0. Otherwise, log _p_.",
    "Let _x_ be 1 if _p_ is 0, or if _p_ is 1.",
    "Let _x_ be 1 if any element of _p_ is empty.",
    "Let _x_ be 1 if _p_ is 0; otherwise:\n  1. Wait.",
  )
  expect warnings_about("1. {step}\n1. Return _x_.")
    == ["2: _x_ isn't defined on every path that leads here"]
}

test "a Return that chooses its value always returns" {
  expect warnings_about("1. Return the first element of _p_, or 0 if _p_ is empty.\n1. Return _p_.")
    == ["2: this step can never be reached"]
  expect warnings_about("1. Return 0 if any element of _p_ is empty.\n1. Return _p_.") == []
  expect warnings_about("1. Return 1 if _p_ is 0; otherwise, log _p_.\n1. Return _p_.") == []
}

test "a Let's other value isn't an Else" {
  expect shape("1. Let _x_ be 1 if _a_; otherwise _b_.") == "let:_x__a__b_"
  expect shape("1. If _c_, let _x_ be 1 if _a_; else 2; else, return.")
    == "branch_c_ >let:_x__a_ otherwise >leave"
  expect shape("1. If _c_, wait. Let _x_ be 1 if _a_; otherwise 2.") == "branch_c_ let:_x__a_"
  expect shape("1. If _c_, let _x_ be 1; otherwise, log _b_.") == "branch_c_ >let:_x_ otherwise_b_"
  expect shape("1. If _c_, let _x_ be the last, if any; otherwise, log _b_.")
    == "branch_c_ >let:_x_ otherwise_b_"
}

test "a Let's other value may be in parentheses, and have a condition of its own" {
  expect shape("1. Let _x_ be 1 if _a_; otherwise (_b_ + 1) if _c_; otherwise 3.")
    == "let:_x__a__b__c_"
}

test "only a value can be chosen by a last \"otherwise\" after a semicolon" {
  (first, second) = each(
    (
      each("Throw _b_", "Go to step [#a]", "Break", "Return", "Return,", "Return to the caller"),
      "2",
    ),
    (each("Let _x_ be 1", "Return 1"), each("return 2", "let _y_ be 2", "log it unless told")),
  )
  expect shape("1. {first} if _a_; {second} otherwise.").starts_with("branch")
}

expect shape("1. Return 1 if _a_; continue otherwise.") == "branch_a_ >leave prose"
expect shape("1. Return 1 if _a_. Wait otherwise.") == "branch_a_ >leave prose"
expect shape("1. Throw _a_ unless told otherwise (see below).") == "branch_a_ >leave"

// Fallbacks.

test "a Return's other value is checked as its first is, wherever the Return stands" {
  step = each(
    "$.",
    "Log it and $.",
    "Else, $.",
    "While _p_, $.",
    "If _p_, let _x_ be 1. $.",
    "If _p_, wait. $.\n1. Else, wait.",
    "Else if _p_, wait. $.",
  )
  steps = "1. If _p_, let _x_ be 1.\n1. {step}\n1. Wait."
  choice =
    each("_x_, if any; otherwise 0", "0, if any; otherwise _x_", "0 when _p_, else throw _x_")
  found = warnings_about(steps.replace("$", "return {choice}"))
  expect found.has("2: _x_ isn't defined on every path that leads here")
  expect found == warnings_about(steps.replace("$", "return _x_"))
}

test "a Return's other value may have stock phrases, and the step still returns" {
  other = each("let _y_ be _x_ and return _y_", "log _x_ and break", "log _x_ and go to step [#a]")
  steps = "1. Repeat,\n  1. Return 0 when _p_; else {other}.\n1. \{#a} Let _x_ be 1."
  expect warnings_about(steps)
    == ["1.a: _x_ isn't defined on every path that leads here", "2: this step can never be reached"]
}

test "an If in the Return's own sentence keeps its Otherwise" {
  expect warnings_about("1. If _p_, return the first, if any; otherwise, log _p_.\n1. Wait.") == []
}
