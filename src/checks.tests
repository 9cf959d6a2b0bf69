import ./helpers { warnings_about }

test "a loop's variable is defined in the prose that follows its header" {
  expect warnings_about("1. For each _x_ of _p_{each(",", ":", " do")} log _x_.") == []
}

test "an abbreviation in a condition doesn't end its branch" {
  expect warnings_about("1. If _p_ is small, i.e. _p_ < 3, then let _x_ be 1.\n1. Return _x_.")
    == ["2: _x_ isn't defined on every path that leads here"]
  expect warnings_about("1. If _p_ is small, e.g. 0, then return.\n1. Wait.") == []
}

test "a stock phrase in lower case can begin a sentence" {
  expect warnings_about("1. let _x_ be 1. return _x_.\n1. wait.")
    == ["2: this step can never be reached"]
}

test "the Else of a later If doesn't hold an earlier branch or loop open" {
  expect warnings_about(
    "1. If _p_, let _x_ be 1. If _p_ is 2, return _x_; otherwise, return 0.\n1. Wait."
  ) == ["1: _x_ isn't defined on every path that leads here", "2: this step can never be reached"]
  expect warnings_about(
    "1. While _p_, wait. If _p_, let _x_ be 1.\n1. Else, let _x_ be 2.\n1. Return _x_."
  ) == []
}

test "a stock phrase counts after an Else and a colon or a remark" {
  expect warnings_about("1. If _p_, let _x_ be 1.\n1. Otherwise: let _x_ be 2.\n1. Return _x_.")
    == []
  expect warnings_about("1. If _p_, return 1.\n1. Otherwise (it's odd), return 2.\n1. Wait.")
    == ["3: this step can never be reached"]
}

test "a For each doesn't define a variable in its body" {
  expect warnings_about("1. For each attempt, store _typo_ in _p_.")
    == ["1: _typo_ is never defined"]
}

test "a step that begins with When or is optional may not happen" {
  step =
    each("When _p_ is 0, close it and let _x_ be 1.", "(Optional) If _p_ is 0, then let _x_ be 1.")
  expect warnings_about("1. {step}\n1. Return _x_.")
    == ["2: _x_ isn't defined on every path that leads here"]
}

test "a When takes an Otherwise, and an optional return cuts off nothing" {
  steps = """
    1. When _p_ is 0, let _x_ be 1.
    1. Otherwise, let _x_ be 2.
    1. Whenever _x_ is 1, close _p_ and return.
    1. Optionally, log _x_ and return.
    1. Let _y_ be the time when _p_ was made.
    1. Return _x_ + _y_.
    """
  expect warnings_about(steps) == []
}

test "an Assert that speaks of returning doesn't return" {
  expect warnings_about("1. Assert: The steps above close _p_ and return normally.\n1. Wait.") == []
}

test "an Assert's variables, calls and references are checked" {
  expect warnings_about(
    "1. If _p_, let _x_ be 1.\n1. Assert: We log @F() and let _x_ be _y_, as in [#a]."
  )
    == [
      "2: F takes 1 argument, but is given 0",
      "2: no step has the label in [#a]",
      "2: _x_ isn't defined on every path that leads here",
      "2: _y_ is never defined",
    ]
}

test "a branch that returns to the caller doesn't have to define anything" {
  steps = """
    1. Assert: The steps above close _p_ and return normally. Let _y_ be 0.
    1. If _p_ is 0, let _x_ be 1.
    1. Else, return to the caller.
    1. Return _x_ + _y_.
    """
  expect warnings_about(steps) == []
}

test "a NOTE step doesn't part an If from its Else" {
  expect warnings_about(
    "1. If _p_, let _x_ be 1.\n1. NOTE: It's rare.\n1. Else, let _x_ be 2.\n1. Log _x_."
  ) == []
}

test "an If runs on to an Else that's past a NOTE" {
  expect warnings_about("1. If _p_, let _x_ be 1. Log _x_.\n1. NOTE: Not _x_.\n1. Else, wait.")
    == ["2: _x_ isn't defined on every path that leads here"]
}

test "only steps that are all NOTE are passed over, and the Else still needs an If" {
  steps = each(
    "1. Wait.\n1. NOTE: It's rare.",
    "1. NOTE: Wait.\n1. NOTE: It's rare.",
    "1. If _p_, wait; else, wait.\n1. NOTE: It's rare.",
    "1. If _p_, wait.\n1. Wait. NOTE: It's rare.",
    "1. If _p_, wait.\n1. Note.",
    "1. If _p_, wait.\n1. NOTE: Do this:\n  1. Wait.",
  )
  expect warnings_about("{steps}\n1. Else, wait.")
    == ["3: this Else or Otherwise doesn't follow an If"]
}

test "\"Repeat the following steps:\" runs at least once" {
  steps = "1. Repeat the following steps:\n  1. Let _n_ be 1.\n  1. If _p_, break.\n1. Return _n_."
  expect warnings_about(steps) == []
}
