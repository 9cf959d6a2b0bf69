import ./helpers { warnings_about, warnings_of }

test "a variable is defined when every path that continues defines it" {
  steps = each(
    "1. If _p_, let _x_ be 1.\n1. Else, let _x_ be 2.",
    "1. If _p_, let _x_ be 1.\n1. Else if _p_, throw _p_.\n1. Else, let _x_ be 2.",
    "1. If _p_, let _x_ be 1; otherwise, return.",
    "1. \{#a} If _p_, let _x_ be 1; otherwise, go to step [#a].",
    "1. Repeat,\n  1. Let _x_ be 1.\n  1. If _x_, break.",
    "1. Let _x_ be _p_ if _p_ is even, and 0 otherwise.",
    "1. Go to step [#b].\n1. \{#a} Go to step [#use].\n1. \{#b} Let _x_ be 1. Go to step [#a].",
  )
  expect warnings_about("{steps}\n1. \{#use} Return _x_.") == []
}

test "one path that doesn't define a variable is enough for a warning" {
  (steps, number) = each(
    ("1. If _p_, let _x_ be 1.", 2),
    ("1. If _p_, let _x_ be 1.\n1. Else if _p_, let _x_ be 2.", 3),
    ("1. Let _x_ be 1 if _p_.", 2),
    ("1. For each _x_ of _p_, print _x_.", 2),
    ("1. While _p_,\n  1. Let _x_ be 1.", 2),
    ("1. Repeat,\n  1. If _p_, break.\n  1. Let _x_ be 1.", 2),
    ("1. If _p_, go to step [#use].\n1. Let _x_ be 1.", 3),
    ("1. Optionally:\n  1. Let _x_ be 1.", 2),
  )
  expect warnings_about("{steps}\n1. \{#use} Return _x_ + _x_.")
    == ["{number}: _x_ isn't defined on every path that leads here"]
}

test "a definition doesn't cover its own value" {
  (steps, number) = each(
    ("1. Let _x_ be _x_ + 1.", "1"),
    ("1. For each _x_ of @F(_x_), wait.", "1"),
    ("1. Let _x_ be the result of these steps:\n  1. Return _x_.", "1.a"),
  )
  expect warnings_about(steps) == ["{number}: _x_ isn't defined on every path that leads here"]
}

test "a variable is checked wherever it stands" {
  step = each(
    "Frobnicate (the \"_typo_\" of [_p_]).",
    "Set _typo_ to 1.",
    "NOTE: Return. See _typo_.",
    "If _p_, mull _typo_ over; otherwise, wait.",
    "If _p_, wait; otherwise, mull _typo_ over.",
    "For each line after _typo_, wait.",
    "For each _x_ of _p_ whose _x_ is _typo_, wait.",
    "Repeat _typo_ times.",
    "Return _p_. It's never _typo_.",
    "Go to step [#a] with _typo_.",
  )
  expect warnings_about("1. \{#a} {step}") == ["1: _typo_ is never defined"]
}

test "descriptions and unreachable steps are checked for names that are never defined" {
  source = """
    Outside an algorithm, _anything_ goes.
    # @F([_p_]) gives _z_
    Turns _p_ into _x_, not _q_.
    1. Return.
    1. Let _x_ be _x_ + _y_.
    """
  expect warnings_of(source) == [
    "2: F: _z_ is never defined",
    "3: F: _q_ is never defined",
    "5: F, step 2: this step can never be reached",
    "5: F, step 2: _y_ is never defined",
  ]
}
