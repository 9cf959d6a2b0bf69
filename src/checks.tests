import ./helpers { warnings_about }

test "a Let that chooses its value always defines its variable" {
  value = each(
    "*true* if _p_ is 0; otherwise *false*",
    "1 if _p_ is *true*, else 2",
    "the first element of _p_, or *undefined* if _p_ is empty",
    "the last element of _p_, if any",
    "the value of _p_, as if by a getter",
  )
  expect warnings_about("1. Let _x_ be {value}.\n1. Return _x_.") == []
}

test "the other value is checked before the Let defines anything" {
  expect warnings_about("1. Let _x_ be 1 if _p_ is 0; otherwise _x_ + 1.\n1. Return _p_.")
    == ["1: _x_ isn't defined on every path that leads here"]
}

test "a Let whose condition has no other value may define nothing" {
  step = each(
    "Let _x_ be 1 if _p_ is 0.",
    "Let _x_ be 1 if _p_ is 0; otherwise, let _y_ be 2.",
    "Let _x_ be 1 if _p_ is 0. Otherwise, log _p_.",
    "Let _x_ be 1 if _p_ is 0, or if _p_ is 1.",
    "Let _x_ be 1 if any element of _p_ is empty.",
    "Let _x_ be 1 if _p_ is 0; otherwise:\n  1. Wait.",
  )
  expect warnings_about("1. {step}\n1. Return _x_.")
    == ["2: _x_ isn't defined on every path that leads here"]
}

test "a Return that chooses its value always returns" {
  expect warnings_about("1. Return the first element of _p_, or 0 if _p_ is empty.\n1. Return _p_.")
    == ["2: this step can never be reached"]
  expect warnings_about("1. Return 0 if any element of _p_ is empty.\n1. Return _p_.") == []
  expect warnings_about("1. Return 1 if _p_ is 0; otherwise, log _p_.\n1. Return _p_.") == []
}

test "a definition counts after \"and\", in the same branch" {
  steps = """
    1. Let _x_ be 1 and let _y_ be _x_.
    1. If _p_ is 0, set _x_ to 2 and return _x_.
    1. Else, let _z_ be _y_.
    1. Return _z_.
    """
  expect warnings_about(steps) == []
}

test "a return counts after \"and\" or \"then\", but not in a condition" {
  steps = """
    1. If _p_ is 0 and return is allowed, then
       1. Log _p_.
    1. Else, log _p_, then throw an error.
    1. Close _p_ and return.
    1. Log _p_.
    """
  expect warnings_about(steps) == ["4: this step can never be reached"]
}

test "a condition that comes last governs only the action before it" {
  expect warnings_about("1. Let _x_ be 1, and let _y_ be 2 if _x_ is _p_.\n1. Return _y_ + _x_.")
    == ["2: _y_ isn't defined on every path that leads here"]

  joint = each(", and", ", then", " then", ";", "; and", ". Then")
  expect warnings_about("1. Let _y_ be 1 if _p_{joint} let _x_ be 2.\n1. Return _y_ + _x_.")
    == ["2: _y_ isn't defined on every path that leads here"]
}

test "wording that only seems to join on a return doesn't end the algorithm" {
  step = each(
    "Log \"open and return\".",
    "Log _p_ (close it and return).",
    "NOTE: Callers close _p_ and return.",
    "Log _p_, NOTE: callers close it and return.",
    "Log _p_ if it's open and return is allowed.",
    "Finally, if _p_ is open, close it and return.",
    "Log _p_, and if it's open, then return.",
    "Log _p_ and continue reading it.",
  )
  expect warnings_about("1. {step}\n1. Wait.") == []
}

test "a loop's variable is defined in the prose that follows its header" {
  expect warnings_about("1. For each _x_ of _p_{each(",", ":", " do")} log _x_.") == []
}

test "an abbreviation in a condition doesn't end its branch" {
  expect warnings_about("1. If _p_ is small, i.e. _p_ < 3, then let _x_ be 1.\n1. Return _x_.")
    == ["2: _x_ isn't defined on every path that leads here"]
  expect warnings_about("1. If _p_ is small, e.g. 0, then return.\n1. Wait.") == []
}

test "a stock phrase in lower case can begin a sentence" {
  expect warnings_about("1. let _x_ be 1. return _x_.\n1. wait.")
    == ["2: this step can never be reached"]
}

test "the Else of a later If doesn't hold an earlier branch or loop open" {
  expect warnings_about(
    "1. If _p_, let _x_ be 1. If _p_ is 2, return _x_; otherwise, return 0.\n1. Wait."
  ) == ["1: _x_ isn't defined on every path that leads here", "2: this step can never be reached"]
  expect warnings_about(
    "1. While _p_, wait. If _p_, let _x_ be 1.\n1. Else, let _x_ be 2.\n1. Return _x_."
  ) == []
}

test "a stock phrase counts after an Else and a colon or a remark" {
  expect warnings_about("1. If _p_, let _x_ be 1.\n1. Otherwise: let _x_ be 2.\n1. Return _x_.")
    == []
  expect warnings_about("1. If _p_, return 1.\n1. Otherwise (it's odd), return 2.\n1. Wait.")
    == ["3: this step can never be reached"]
}

test "a For each doesn't define a variable in its body" {
  expect warnings_about("1. For each attempt, store _typo_ in _p_.")
    == ["1: _typo_ is never defined"]
}

test "an If after \"and\" or \"then\" isn't the condition of the Let before it" {
  expect warnings_about("1. Let _x_ be 1, and if _p_ is 0, then return.\n1. Return _x_.") == []
  expect warnings_about("1. Let _x_ be 1, then if _x_ is 0, return.\n1. Return _x_.") == []
}

test "a step that begins with When or is optional may not happen" {
  step =
    each("When _p_ is 0, close it and let _x_ be 1.", "(Optional) If _p_ is 0, then let _x_ be 1.")
  expect warnings_about("1. {step}\n1. Return _x_.")
    == ["2: _x_ isn't defined on every path that leads here"]
}

test "a When takes an Otherwise, and an optional return cuts off nothing" {
  steps = """
    1. When _p_ is 0, let _x_ be 1.
    1. Otherwise, let _x_ be 2.
    1. Whenever _x_ is 1, close _p_ and return.
    1. Optionally, log _x_ and return.
    1. Let _y_ be the time when _p_ was made.
    1. Return _x_ + _y_.
    """
  expect warnings_about(steps) == []
}

test "an Assert that speaks of returning doesn't return" {
  expect warnings_about("1. Assert: The steps above close _p_ and return normally.\n1. Wait.") == []
}

test "an Assert's variables, calls and references are checked" {
  expect warnings_about(
    "1. If _p_, let _x_ be 1.\n1. Assert: We log @F() and let _x_ be _y_, as in [#a]."
  )
    == [
      "2: F takes 1 argument, but is given 0",
      "2: no step has the label in [#a]",
      "2: _x_ isn't defined on every path that leads here",
      "2: _y_ is never defined",
    ]
}

test "a branch that returns to the caller doesn't have to define anything" {
  steps = """
    1. Assert: The steps above close _p_ and return normally. Let _y_ be 0.
    1. If _p_ is 0, let _x_ be 1.
    1. Else, return to the caller.
    1. Return _x_ + _y_.
    """
  expect warnings_about(steps) == []
}

const x_in_step_2 = "2: _x_ isn't defined on every path that leads here"

test "a Return's other value is checked as its first is, wherever the Return stands" {
  step = each(
    "$.",
    "Log it and $.",
    "Else, $.",
    "While _p_, $.",
    "If _p_, let _x_ be 1. $.",
    "If _p_, wait. $.\n1. Else, wait.",
    "Else if _p_, wait. $.",
  )
  steps = "1. If _p_, let _x_ be 1.\n1. {step}\n1. Wait."
  choice =
    each("_x_, if any; otherwise 0", "0, if any; otherwise _x_", "0 when _p_, else throw _x_")
  found = warnings_about(steps.replace("$", "return {choice}"))
  expect found.has(x_in_step_2) and found == warnings_about(steps.replace("$", "return _x_"))
}

test "a Return's other value may have stock phrases, and the step still returns" {
  other = each("let _y_ be _x_ and return _y_", "log _x_ and break", "log _x_ and go to step [#a]")
  steps = "1. Repeat,\n  1. Return 0 when _p_; else {other}.\n1. \{#a} Let _x_ be 1."
  expect warnings_about(steps)
    == ["1.a: _x_ isn't defined on every path that leads here", "2: this step can never be reached"]
}

test "an If in the Return's own sentence keeps its Otherwise" {
  expect warnings_about("1. If _p_, return the first, if any; otherwise, log _p_.\n1. Wait.") == []
}

test "a NOTE step doesn't part an If from its Else" {
  expect warnings_about(
    "1. If _p_, let _x_ be 1.\n1. NOTE: It's rare.\n1. Else, let _x_ be 2.\n1. Log _x_."
  ) == []
}

test "an If runs on to an Else that's past a NOTE" {
  expect warnings_about("1. If _p_, let _x_ be 1. Log _x_.\n1. NOTE: Not _x_.\n1. Else, wait.")
    == [x_in_step_2]
}

test "only steps that are all NOTE are passed over, and the Else still needs an If" {
  steps = each(
    "1. Wait.\n1. NOTE: It's rare.",
    "1. NOTE: Wait.\n1. NOTE: It's rare.",
    "1. If _p_, wait; else, wait.\n1. NOTE: It's rare.",
    "1. If _p_, wait.\n1. Wait. NOTE: It's rare.",
    "1. If _p_, wait.\n1. Note.",
    "1. If _p_, wait.\n1. NOTE: Do this:\n  1. Wait.",
  )
  expect warnings_about("{steps}\n1. Else, wait.")
    == ["3: this Else or Otherwise doesn't follow an If"]
}

test "\"Repeat the following steps:\" runs at least once" {
  steps = "1. Repeat the following steps:\n  1. Let _n_ be 1.\n  1. If _p_, break.\n1. Return _n_."
  expect warnings_about(steps) == []
}
