import ./helpers { closure_warnings }

// Each $ is the name of a closure or an operation.
const wordings: List<Text> = [
  "$",
  "$ (1)",
  "$[1]",
  "$()",
  "$( )",
  "$(1)",
  "$(1, )",
  "$(1,000)",
  "$(1, 2, 3, 4)",
  "$(1, 2",
  "$((1, 2), « 1, 2 », [0, 1))",
  "$(\"a, (b\", ',', ‘)’, “(”, `,`)",
  "$(5\", 6\")",
  "$(1,\n2)",
  "\"$(1)\"",
  "'$(1)'",
  "“$(1)”",
  "`$(1)`",
  "$($(), $(1, 2)) and $()",
  "$($(1)",
  "it. NOTE: $()",
  "it. Assert: $() is 0",
]

test "a closure's call is warned about just as an operation's is" {
  parameters = each("", "_v_", "_v_, _w_", "_v_ [, _w_ [, _x_]]", "_v_, _w_, ..._x_")
  for call in wordings {
    steps = "1. Let _f_ be <({parameters})|nothing>.\n1. Log {call}.\n# @G({parameters})"
    expect closure_warnings(steps.replace("$", "_f_"))
      == closure_warnings(steps.replace("$", "@G")).map(text => text.replace("G", "_f_"))
  }
}

test "each wrong call gets its own warning, and only one" {
  given_none = "_f_ takes 1 argument, but is given 0"
  expect closure_warnings("1. Let _f_ be <(_v_)|>.\n1. If _f_(), log _f_(_f_()) and return _f_(1.")
    == ["2: {given_none}", "2: {given_none}", "2: the call of _f_ has no closing parenthesis"]
  expect closure_warnings("1. Let _f_ be <(_v_)|>.\n1. Queue <()|_f_()>.") == ["2: {given_none}"]
}
