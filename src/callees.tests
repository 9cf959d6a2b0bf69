import ./helpers { closure_warnings }

const takes_one = "let _f_ be <(_v_)|>."
const takes_two = "let _f_ be <(_v_, _w_)|>."
const too_many = "_f_ takes 1 argument, but is given 2"
const too_few = "_f_ takes 2 arguments, but is given 1"
const both_calls = "Log _f_(1) and _f_(1, 2)."
const given_none = "_f_ takes 1 argument, but is given 0"

test "a Let with one name names the closure that it makes, wherever it stands" {
  step = each(
    "If _p_, let _f_ be $",
    "If _p_, wait; else, let _f_ be $",
    "Let _f_ be 0 if _p_; otherwise $",
    "Let _f_ be $ if _p_",
    "Let _x_ be 1 and let _f_ be $",
    "Let _f_ be $, and let _x_ be 1",
    "Let _f_ be $, then for each _e_ of _p_, log _e_ and return",
    "For each _e_ of _p_, let _f_ be $",
  )
  expect closure_warnings("1. {step.replace("$", "<(_v_)|>")}:\n  1. Wait.\n1. Log _f_().").last()
    == "2: {given_none}"
}

test "no other definition names a closure" {
  step = each(
    "Let _f_ and _g_ be $",
    "Let _f_ be 1 and let _g_ be $",
    "Let _g_ be $, and let _f_ be _g_",
    "Let _f_ be 1. Set _f_.[[Call]] to $",
    "Let _f_ be 1; queue $",
    "Let _f_ be 1. For each _f_ of $, wait",
    "Let _f_ be 1. If _p_ is $, let _f_ be 2",
  )
  expect closure_warnings("1. {step.replace("$", "<(_v_)|>")}:\n  1. Wait.\n1. Log _f_() and _f_(.")
    == []
}

test "the calls of a closure whose parameters can't be read aren't counted" {
  expect closure_warnings(
    "1. Let _f_ be <(_v_ and _w_)|>:\n  1. Log _v_, _w_.\n1. Log _f_() and _f_(."
  ) == []
}

test "a name is followed into the closures that capture it, however deep" {
  expect closure_warnings(
    "1. Let _f_ be <(_v_)|>.\n1. Queue <()|_f_>:\n  1. Queue <()|_f_>:\n    1. Log _f_()."
  ) == ["2.a.i: {given_none}"]
}

test "another variable of the same name isn't the closure" {
  made = "1. Let _f_ be <(_v_)|>.\n"
  expect closure_warnings(made + "1. Queue <(_f_)|{each("nothing", "_f_")}>:\n  1. Log _f_().")
    == []
  expect closure_warnings(made + "1. Queue <()|>:\n  1. Let _f_ be 0.\n  1. Log _f_().") == []
  expect closure_warnings(made + "1. Assert: There is an _f_ such that _f_() is 0.") == []
  expect closure_warnings(made + "# @G(_f_)\n1. Log _f_().") == []
  expect closure_warnings(made + "1. Queue <()|>:\n  1. Log _f_().")
    == ["2.a: _f_ isn't captured by the closure in step 2"]
  expect closure_warnings("1. Queue <()|>:\n  {made}  1. Log _f_().\n1. Log _f_().")
    == ["1.b: {given_none}", "2: _f_ is never defined"]
}

test "a call is counted even if it comes too early, or can't be reached" {
  undefined = "1: _f_ isn't defined on every path that leads here"
  expect closure_warnings("1. Log _f_().\n1. Let _f_ be <(_v_)|>.")
    == [undefined, "1: {given_none}"]
  expect closure_warnings("1. Let _f_ be <(_v_)|_f_>:\n  1. Log _f_().")
    == [undefined, "1.a: {given_none}"]
  expect closure_warnings("1. Let _f_ be <(_v_)|>.\n1. Return.\n1. Log _f_().")
    == ["3: this step can never be reached", "3: {given_none}"]
}

test "a second Let changes which closure is called" {
  expect closure_warnings("1. {takes_one}\n1. {both_calls}\n1. {takes_two}\n1. {both_calls}")
    == ["2: {too_many}", "4: {too_few}"]
  expect closure_warnings(
    "1. {takes_one}\n1. Log _f_(1). Let _f_ be <(_v_, _w_)|>, and return _f_(1, 2)."
  ) == []
}

test "each branch calls its own closure" {
  expect closure_warnings(
    "1. {takes_one}\n1. If _p_,\n  1. {takes_two}\n  1. {both_calls}\n1. Else, {both_calls}"
  ) == ["2.b: {too_few}", "3: {too_many}"]
}

test "a call that's wrong on any path gets one warning" {
  expect closure_warnings(
    "1. If _p_, {takes_one}\n1. Else, {takes_two}\n1. {both_calls} Log _f_()."
  ) == ["3: {too_few}", "3: {too_many}", "3: {given_none}"]
  expect closure_warnings("1. {takes_one}\n1. While _p_,\n  1. Log _f_(1).\n  1. {takes_two}")
    == ["2.a: {too_few}"]
  expect closure_warnings("1. If _p_ is absent, let _p_ be <()|>.\n1. Log _p_(1).")
    == ["2: _p_ takes 0 arguments, but is given 1"]
}

test "a name that's given another value no longer calls the closure" {
  step = each(
    "Let _f_ be _p_ and return _f_()",
    "Let _f_ be _f_(1).\n1. Queue <()|_f_>:\n  1. Log _f_()",
    "Let _f_ be <(_v_ and _w_)|>.\n1. Log _f_(1, 2)",
    "For each _f_ of _p_, log _f_()",
    "If there is an _f_ such that _f_(), return _f_()",
  )
  expect closure_warnings("1. {takes_one}\n1. {step}.") == []
  expect closure_warnings("1. {takes_one}\n1. Let _f_ be _f_().") == ["2: {given_none}"]
}

test "a closure captures what a name stands for when it's made" {
  expect closure_warnings(
    "1. {takes_one}\n1. Let _f_ be <(_v_, _w_)|_f_>:\n  1. {both_calls}\n1. {both_calls}"
  ) == ["2.a: {too_many}", "3: {too_few}"]
  expect closure_warnings("1. Let _p_ be <()|_p_>:\n  1. Return _p_(1).\n1. Return _p_().") == []
}

test "a Let that can't be reached changes no call" {
  expect closure_warnings(
    "1. {takes_one}\n1. If _p_,\n  1. Return.\n  1. {takes_two}\n1. {both_calls}"
  ) == ["2.b: this step can never be reached", "3: {too_many}"]
}

test "a Let or a Set names any closure in its value" {
  expect closure_warnings("1. {takes_one}\n1. Set _f_ to <(_v_, _w_)|>.\n1. {both_calls}")
    == ["3: {too_few}"]
  expect closure_warnings("1. Let _f_ be a wrapper around <(_v_)|>.\n1. {both_calls}")
    == ["2: {too_many}"]
}

test "a Set changes the counts as a Let would, and is prose for every other check" {
  step = each(
    "$ _p_.",
    "$ _f_(1, 2).",
    "$ _p_ and return _f_().",
    "$ _p_ if _p_; otherwise <(_v_, _w_)|>.",
    "$ _p_ if _p_; 0 otherwise.",
    "$ _p_ if _p_.\n1. Otherwise, log _f_().",
    "$ the result of these steps:\n  1. Log _f_().",
    "But if _p_, $ _p_.\n1. Else, $ 0.",
    "If _p_, return; $ _p_.",
    "Let _x_ be 1 if _p_; otherwise, $ _p_.\n1. Log _x_.",
    "Queue <()|{each("_f_", "")}>:\n  1. $ 0.\n  1. Log _f_().",
    "Log \"$ _p_\" ($ _p_). NOTE: $ _p_.",
  )
  steps = "1. {takes_one}\n1. {step}\n1. {both_calls}"
  found = closure_warnings(steps.replace("$", each("Set _f_ to", "SET\n  _f_ TO")))
  expect found.filter(is_count)
    == closure_warnings(steps.replace("$", "Let _f_ be")).filter(is_count)
  expect found.filter(text => not is_count(text))
    == closure_warnings(steps.replace("$", "Tie _f_ to")).filter(text => not is_count(text))
}

fn is_count(warning: Text) -> Bool { warning.contains(" takes ") }

expect closure_warnings("1. {takes_one}\n1. Set _p_ and _f_ to 0.\n1. {both_calls}") == []

expect closure_warnings("1. {takes_one}\n1. Set _f_(_p_) to 0.\n1. {both_calls}")
  == ["3: {too_many}"]
