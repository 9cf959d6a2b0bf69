import ./helpers { warnings_about, warnings_of }

test "a call is accepted exactly when its count fits the heading" {
  (parameters, fits, expectation) = each(
    ("", "0", "0 arguments"),
    ("_a_", "1", "1 argument"),
    ("_a_ [, _b_ [, _c_]]", "123", "1 to 3 arguments"),
    ("_a_, _b_, ..._c_", "234", "at least 2 arguments"),
  )
  given = each(0..=4)
  arguments = List.filled(given, "(1, 2)").join(", ")
  warnings = warnings_of("# @F()\n1. Perform ? @G({arguments}).\n# @G({parameters})")
  if fits.contains("{given}") {
    expect warnings == []
  } else {
    expect warnings == ["2: F, step 1: G takes {expectation}, but is given {given}"]
  }
}

test "nested calls, mentions and calls in paragraphs are checked" {
  source = """
    Unlike @F (see below), @F() and @Missing are wrong.
    # @F(_x_)
    1. Perform @F(@F(_x_,
       _x_)).
    1. Perform @F(@F(_x_).
    """
  expect warnings_of(source) == [
    "1: F takes 1 argument, but is given 0",
    "1: no heading declares the operation Missing",
    "3: F, step 1: F takes 1 argument, but is given 2",
    "5: F, step 2: the call of F has no closing parenthesis",
  ]
}

test "a bracket in curly quotes doesn't open or close a call" {
  arguments =
    each("“(”, 2, “)”", "“a)”, “[b”, 3", "5”, 2, 3", "“a “(” b, c”, 2, 3", "“@G(1, 2, 3))”, 2, 3")
  expect warnings_of("Perform @G({arguments}).\n# @G(_a_, _b_, _c_)") == []
  expect warnings_of("Perform @G({arguments}, 4).\n# @G(_a_, _b_, _c_)")
    == ["1: G takes 3 arguments, but is given 4"]
}

test "a comma in single quotes or between inch marks is counted rightly" {
  arguments = each("_s_, ','", "‘(’, 2", "'\"', \"a\"", "5\", 6\"")
  expect warnings_of("Perform @G({arguments}).\n# @G(_a_, _b_)") == []
}

test "a value is one argument, whatever it quotes and whatever is beside it" {
  var values: List<Text> = ["5\"", "6'", "_p_'s", "*this*'s", "the users' own", "_p_'", "\"it's\""]
  for (open, close) in [("'", "'"), ("‘", "’"), ("\"", "\""), ("*'", "'*")] {
    for inside in ["", " ", ",", "a, b", "(", ")", "]", "”", "isn't, is it"] {
      values.push("{open}{inside}{close}")
    }
  }

  first = each(values + ["'\"'", "\"'\""])
  for second in values {
    expect warnings_about("1. Perform @F({first}, {second}).")
      == ["1: F takes 1 argument, but is given 2"]
  }
}
