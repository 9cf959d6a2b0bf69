import ./helpers { warnings_about }

test "a loop's variable is defined in the prose that follows its header" {
  expect warnings_about("1. For each _x_ of _p_{each(",", ":", " do")} log _x_.") == []
}

test "the Else of a later If doesn't hold an earlier branch or loop open" {
  expect warnings_about(
    "1. If _p_, let _x_ be 1. If _p_ is 2, return _x_; otherwise, return 0.\n1. Wait."
  ) == ["1: _x_ isn't defined on every path that leads here", "2: this step can never be reached"]
  expect warnings_about(
    "1. While _p_, wait. If _p_, let _x_ be 1.\n1. Else, let _x_ be 2.\n1. Return _x_."
  ) == []
}

test "a For each doesn't define a variable in its body" {
  expect warnings_about("1. For each attempt, store _typo_ in _p_.")
    == ["1: _typo_ is never defined"]
}

test "a branch that returns to the caller doesn't have to define anything" {
  steps = """
    1. Assert: The steps above close _p_ and return normally. Let _y_ be 0.
    1. If _p_ is 0, let _x_ be 1.
    1. Else, return to the caller.
    1. Return _x_ + _y_.
    """
  expect warnings_about(steps) == []
}

test "a NOTE step doesn't part an If from its Else" {
  expect warnings_about(
    "1. If _p_, let _x_ be 1.\n1. NOTE: It's rare.\n1. Else, let _x_ be 2.\n1. Log _x_."
  ) == []
}

test "an If runs on to an Else that's past a NOTE" {
  expect warnings_about("1. If _p_, let _x_ be 1. Log _x_.\n1. NOTE: Not _x_.\n1. Else, wait.")
    == ["2: _x_ isn't defined on every path that leads here"]
}

test "only steps that are all NOTE are passed over, and the Else still needs an If" {
  steps = each(
    "1. Wait.\n1. NOTE: It's rare.",
    "1. NOTE: Wait.\n1. NOTE: It's rare.",
    "1. If _p_, wait; else, wait.\n1. NOTE: It's rare.",
    "1. If _p_, wait.\n1. Wait. NOTE: It's rare.",
    "1. If _p_, wait.\n1. Note.",
    "1. If _p_, wait.\n1. NOTE: Do this:\n  1. Wait.",
  )
  expect warnings_about("{steps}\n1. Else, wait.")
    == ["3: this Else or Otherwise doesn't follow an If"]
}

test "\"Repeat the following steps:\" runs at least once" {
  steps = "1. Repeat the following steps:\n  1. Let _n_ be 1.\n  1. If _p_, break.\n1. Return _n_."
  expect warnings_about(steps) == []
}
