import ./helpers { warnings_about }

const e_is_unknown: List<Text> = ["1: _e_ is never defined"]

test "a sought name isn't a use" {
  opening = each(
    "there exists an",
    "There Does Not Exist any",
    "there is no",
    "the smallest",
    "the LARGEST",
    "_p_ contains an",
    "both contain a",
    "the smallest of _p_ or the largest",
  )
  name = each("_e_", "non-negative 32-bit integer _e_", "item _e_ of @F((1, 2)) or \"a, b; c. D\"")
  step = each(
    "Ask whether $.",
    "Let _x_ be 1 when $.",
    "If $, return.",
    "If _p_, wait; otherwise (as expected), ask whether $.",
    "Return unless $.",
    "For each _x_ of _p_ such that $, log _x_.",
    "Assert: $.",
  )
  wording = "{opening} {name} {each("such that", "SUCH THAT")} @F(_e_) > _e_.[[Key]]"
  expect warnings_about("1. {step.replace("$", wording)}") == []
}

test "wording that only resembles a search leaves its variable a use" {
  wording = each(
    "an integer _e_ such that it's 0",
    "there are integers _e_ such that it's 0",
    "_p_ contains the item _e_ such that it's 0",
    "there is a pair _p_ and _e_ such that it's 0",
    "there is an integer _e_ that's 0",
    "there is an integer _e_ such as 0",
    "there is an integer _e_, such that it's 0",
    "there is an integer _e_; such that it's 0",
    "there is an integer _e_. Such that it's 0",
    "there is an integer _e_ (such that it's 0)",
    "there is an integer _e_ \"such that\" it's 0",
    "there is an integer _e_ NOTE: such that it's 0",
    "there is an integer (_e_) such that it's 0",
    "there is a *new* integer _e_ such that it's 0",
    "there is a \"new\" integer _e_ such that it's 0",
    "(there is an integer _e_ such that it's 0)",
    "\"there is an integer _e_ such that it's 0\"",
    "“there is” an integer _e_ such that it's 0",
    "`there is` an integer _e_ such that it's 0",
    "NOTE: there is an integer _e_ such that it's 0",
  )
  expect warnings_about("1. {each("Ask whether", "Assert:")} {wording}.") == e_is_unknown
}

test "a variable after a preposition isn't sought" {
  word = each("of", "in", "from", "to", "THAN")
  expect warnings_about("1. Log the largest item {word} _e_ such that it's 0.") == e_is_unknown
}

test "the other variables in a search are checked, and so is its name before it" {
  step = each(
    "Log the smallest _k_ such that _k_ > _e_.",
    "Log _e_ and the smallest _e_ such that _e_ > 0.",
    "Return _e_ if there exists an _e_ such that _e_ > 0.",
    "Assert: _e_ is the smallest _e_ such that _e_ > 0.",
    "Assert: There is a _k_ such that _k_ > _e_.",
  )
  expect warnings_about("1. {step}") == e_is_unknown
}

test "outside a condition, a sought name lasts to a semicolon or the end of its sentence" {
  start = each("Log", "Let _x_ be", "If _p_, log", "If _p_, let _x_ be", "Assert: It's")
  step = "1. {start} the smallest _e_ such that _e_ > 0"
  within = each(", 1, or _e_", ", and return _e_", ", then log _e_ if _e_", ", and Assert: _e_")
  expect warnings_about("{step}{within}.") == []
  expect warnings_about("{step}{each("; log", "; otherwise, log", ". Log")} _e_.") == e_is_unknown
  expect warnings_about("{step}.\n1. Log _e_.") == ["2: _e_ is never defined"]
}

test "a sought name can't be used on a path that made no search" {
  step = each(
    "If _p_, log the smallest _e_ such that _e_ > 0, otherwise log _e_.",
    "Let _x_ be the smallest _e_ such that _e_ > 0 if _p_, otherwise _e_.",
  )
  expect warnings_about("1. {step}") == e_is_unknown
}

test "in a condition, a sought name lasts to the end of that condition" {
  step = each(
    "If $, log #.",
    "If $, return #.",
    "If $, log # and return.",
    "If _p_, log it if $, and close #.",
    "Unless $, then log #.",
    "Repeat, until $, log #.",
    "For each _x_ of _p_ such that $, log #.",
    "Finally, if $, log #.",
    "Return if $, and let _x_ be #.",
    "Let _x_ be 1 if $, and # otherwise.",
    "Let _x_ be 1 if $; otherwise #.",
  )
  written = step.replace("$", "there is no _e_ such that _e_ > 0, _e_ < 9, and _e_ is odd")
  expect warnings_about("1. {written.replace("#", "_p_")}") == []
  expect warnings_about("1. {written.replace("#", "_e_")}") == e_is_unknown
}

test "a search undoes no definition, and hides none" {
  value = "the smallest _e_ such that _e_ > 0"
  steps = each(
    "Let _e_ be 1. Log {value}.\n1. Log _e_.",
    "Let _e_ be {value}.\n1. Log _e_.",
    "Log {value}, and let (_e_, _f_) be _e_.\n1. Log _e_ and _f_.",
    "For each list that contains an item _e_ such that _e_ > 0,\n  1. Log _e_.",
  )
  expect warnings_about("1. {steps}") == []
}

const search = "there exists an item _e_ of _p_ such that _e_ > 0"

test "a leading If or While defines its sought name where the condition holds" {
  header = each(
    "If $",
    "When $",
    "whenever $",
    "While $",
    "Repeat, while $",
    "If _p_, wait; else if $",
    "If _p_, wait.\n1. Otherwise, if $",
    "If _p_, if $",
    "Optionally, if $",
    "Let _x_ be 1, and if $",
    "If _p_ is 0, _p_ is \"not\" (or so), and $",
    "If $ or _e_ is not 1",
    "If there is a _k_ such that _k_ > 0 and $ and _k_ > _e_",
  )
  body = each(
    ", then\n  1. Return _e_.",
    ":\n  1. Log _e_.",
    ", log it as follows:\n  1. Log _e_.",
    ", return _e_.",
    ", log _e_; close _e_.",
    ", log it and return _e_.",
    ", queue a closure with no parameters that captures _e_ for the following steps:\n  1. Log _e_.",
  )
  steps = "1. {header.replace("$", search)}{body}"
  expect warnings_about(steps) == []
  [warning] = warnings_about("{steps}\n1. Log _e_.") else panic("the last step is warned about")
  expect warning.ends_with(": _e_ isn't defined on every path that leads here")
}

test "a sought name isn't defined in an Else, or after a jump past its condition" {
  (steps, number) = each(
    ("If {search}, wait; otherwise, log _e_.", "1"),
    ("If {search}, then\n  1. Wait.\n1. Else if _e_, wait.", "2"),
    ("If _p_, go to step [#a].\n1. If {search}, then\n  1. \{#a} Log _e_.", "2.a"),
    ("While _e_ and {search}, wait.", "1"),
  )
  expect warnings_about("1. {steps}")
    == ["{number}: _e_ isn't defined on every path that leads here"]
}

test "a sought name outlasts its branch if every other path leaves" {
  expect warnings_about("1. If {search}, wait.\n1. Else, return.\n1. Log _e_.") == []
}

test "the substeps of a search always run when it succeeds" {
  expect warnings_about("1. If {search}, then\n  1. Return _e_.\n1. Else, return.\n1. Wait.")
    == ["3: this step can never be reached"]
}

test "any other search defines nothing" {
  header = each(
    "Unless $, then",
    "If _p_, wait; else, unless $, then",
    "Repeat, until $,",
    "For each _x_ of _p_ such that $, do",
    "Finally, if $, then",
    "Wait if $:",
    "If _p_, ask whether $ as follows:",
    "If _p_ is 0 OR $, then",
    "If _p_ is red, green, or blue and $, then",
    "If _p_ is not 0 and $, then",
    "While no item is left and $,",
    "If there is no _e_ such that _e_ > 0, then",
    "If there does not exist an _e_ such that _e_ > 0, then",
    "If _p_ does not contain an _e_ such that _e_ > 0, then",
  )
  expect warnings_about("1. {header.replace("$", search)}\n  1. Log _e_.")
    == ["1.a: _e_ is never defined"]
}

test "a Let's own names can be used after \"such that\"" {
  step = each(
    "Let _n_ be an integer such that _n_ > 0.",
    "Let _m_ and _n_ be integers SUCH THAT _m_ > 0, _n_ > 0, and @F(_m_) > _n_.",
    "Let (_m_, _n_) be the smallest pair _k_ such that _k_ is _m_ + _n_.",
    "Let _n_ be the smallest integer above _p_ such that _n_ > 0.",
    "Let _n_ be an integer if one exists such that _n_ > 0, and 0 otherwise.",
    "Let _n_ be 0 if _p_; otherwise an integer such that _n_ > 0.",
    "If _p_, return; else, log _p_ and let _n_ be an integer such that _n_ > 0, and log _n_.",
  )
  expect warnings_about("1. {step}\n1. Return _n_.") == []
}

test "anywhere else, they're checked as before" {
  step = each(
    "Let _n_ be an integer above _n_ such that _n_ > 0.",
    "Let _n_ be an integer (such that _n_ > 0).",
    "Let _n_ be an integer \"such that\" _n_ > 0.",
    "Let _n_ be an integer NOTE: such that _n_ > 0.",
    "Let _n_ be an integer such that _n_ > 0 if _p_; otherwise _n_.",
    "Let _n_ be an integer such that _n_ > 0 if _p_, and return _n_.",
    "Let _n_ be 0 if there is an _e_ such that _e_ > 0, and _n_ otherwise.",
    "Let _n_ be 0 if there is an _e_ such that _e_ > _n_.",
    "Let _m_ be an integer such that _m_ > _n_, and let _n_ be 1.",
    "Let _m_ be an integer such that _m_ > 0, and let _n_ be _n_.",
    "Set _n_ to an integer such that _n_ > 0. Let _n_ be 1.",
  )
  expect warnings_about("1. {step}") == ["1: _n_ isn't defined on every path that leads here"]
}
