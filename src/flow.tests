import ./helpers { warnings_about }

test "steps after a Return, or after branches that all leave, can't be reached" {
  expect warnings_about("1. Return.\n1. Wait.") == ["2: this step can never be reached"]
  expect warnings_about("1. If _p_, return.\n1. Else, throw _p_.\n1. If _p_, then\n  1. Wait.")
    == ["3: the steps from here to 3.a can never be reached"]
  expect warnings_about("1. If _p_, return.\n1. Else if _p_, return.\n1. Wait.") == []
  expect warnings_about("1. Return if _p_.\n1. Wait.") == []
  expect warnings_about("1. Let _f_ be a closure with these steps:\n  1. Return.\n1. Wait.") == []
}

test "only a Break or a jump gets past a loop that has no condition" {
  expect warnings_about("1. Repeat,\n  1. If _p_, return.\n1. Wait.")
    == ["2: this step can never be reached"]
  expect warnings_about("1. Repeat,\n  1. While _p_, break.\n1. Wait.")
    == ["2: this step can never be reached"]
  expect warnings_about("1. Repeat,\n  1. If _p_, break.\n1. Wait.") == []
  expect warnings_about("1. Repeat,\n  1. Go to step [#out].\n1. \{#out} Wait.") == []
  expect warnings_about("1. Repeat, while _p_,\n  1. Return.\n1. Wait.") == []
}

test "a jump only makes its target reachable if it can be reached itself" {
  expect warnings_about("1. Go to step [#a].\n1. Wait.\n1. \{#a} Return.")
    == ["2: this step can never be reached"]
  expect warnings_about("1. Return.\n1. \{#a} Wait.\n1. Go to step [#a].")
    == ["2: the steps from here to 3 can never be reached"]
}

test "a misplaced phrase is reported, and doesn't cut off the steps after it" {
  (step, message) = each(
    ("Else, return.", "this Else or Otherwise doesn't follow an If"),
    ("Break.", "this Break or Continue isn't in a loop"),
    ("Continue.", "this Break or Continue isn't in a loop"),
    ("Go to step 3.", "a jump has to name its step by a label, as in [#name]"),
    ("Go to step [#gone].", "no step has the label in [#gone]"),
    ("Go to step [@G#a].", "a jump can't lead into another algorithm"),
  )
  expect warnings_about("1. {step}\n1. Wait.\n# @G()\n1. \{#a} Wait.") == ["1: {message}"]
}
