import ./helpers { closure_warnings }

// Each of these makes a closure, whose wording goes in place of the $, and then carries on.
const makers: List<Text> = [
  "Let _f_ be $",
  "Queue $",
  "Wait. Set _p_ to $",
  "If _p_, return $",
  "If _p_ is open, queue $",
  "If _p_, return; otherwise, queue $",
  "If _p_, wait; else, let _f_ be $",
  "Let _f_ be 0 if _p_; otherwise $",
  "Log _p_ and let _f_ be $",
  "Return $ if _p_",
  "For each _e_ of _p_, queue $",
  "Optionally, queue $",
]

test "a closure's parameters aren't uses, and its steps can use them" {
  closure = each(
    "a closure with parameters (_v_, _w_) that performs the following steps",
    "a CLOSURE With Parameters (_v_ [, ..._w_]) that CAPTURES _p_ and runs the Following Steps",
    "a closure with parameters (_v_, _w_), which captures nothing, and runs the following steps",
    "a closure with no parameters as a closure with parameters (_v_, _w_) and the following steps",
  )
  expect closure_warnings(
    "1. {each(makers).replace("$", closure)}:\n  1. Return _v_ + _w_.\n1. Wait."
  ) == []
}

test "wording that only resembles a closure makes none" {
  step = each(
    "Queue a closure with parameters (_v_) and these steps:",
    "Queue a closure with parameters _v_ and the following steps:",
    "Use the following steps in a closure with parameters (_v_):",
    "Queue a closure with parameters (_v_). Give it the following steps:",
    "Queue a closure with parameters (_v_) and the following steps. Wait:",
    "Queue \"a closure with parameters (_v_)\" and the following steps:",
    "Queue “a closure with parameters (_v_)” and the following steps:",
    "Queue a closure with parameters (_v_) and (the following steps):",
    "Queue a `closure` with parameters (_v_) and the following steps:",
    "NOTE: It's a closure with parameters (_v_) and the following steps:",
    "Assert: It's a closure with parameters (_v_) and the following steps:",
  )
  expect closure_warnings("1. {step}\n  1. Log _p_.") == ["1: _v_ is never defined"]
}

test "a closure needs no substeps" {
  expect closure_warnings(
    "1. Queue a closure with parameters (_v_) and the following steps.\n1. Wait."
  ) == []
}

test "a capture is warned about only where the closure is made" {
  step = each(makers).replace("$", "<|_p_ and _x_>")
  expect closure_warnings("1. If _p_, let _x_ be 1.\n1. {step}:\n  1. Return _x_.")
    == ["2: _x_ isn't defined on every path that leads here"]
}

test "a closure is made before its Let takes effect" {
  closure = each("<|_f_>", "a closure with no parameters; it captures _f_ for the following steps")
  expect closure_warnings("1. Let _f_ be {closure}:\n  1. Return _f_.\n1. Return _f_.")
    == ["1: _f_ isn't defined on every path that leads here"]
}

test "a closure's steps can be reached exactly when it can be made" {
  expect closure_warnings("1. Return.\n1. Queue <|_p_>:\n  1. Wait.")
    == ["2: the steps from here to 2.a can never be reached"]
  expect closure_warnings("1. Return. Let _f_ be <|_p_>:\n  1. Wait.")
    == ["1.a: this step can never be reached"]

  step = each("Return <|_p_>", "Let _f_ be <|_p_>, and return _f_", "Return <|_p_>; let _x_ be 1")
  expect closure_warnings("1. {step}:\n  1. Return.\n  1. Wait.\n1. Wait.")
    == ["1.b: the steps from here to 2 can never be reached"]
}

test "however a closure's steps end, the algorithm carries on" {
  steps = each("Return.", "Throw _p_.", "Repeat,\n    1. Wait.", "\{#a} Go to step [#a].")
  expect closure_warnings("1. {each(makers).replace("$", "<|_p_>")}:\n  1. {steps}\n1. Wait.") == []
}

test "the end of a closure leads nowhere" {
  expect closure_warnings("1. Return <|_p_>:\n  1. Wait.\n1. Wait.")
    == ["2: this step can never be reached"]
}

test "a closure doesn't part an If from its Else, or lend it one" {
  expect closure_warnings(
    "1. If _p_, let _f_ be <|_p_>:\n  1. Wait.\n1. Else, let _f_ be 0.\n1. Log _f_."
  ) == []
  expect closure_warnings("1. If _p_, queue <|_p_>:\n  1. Else, wait.")
    == ["1.a: this Else or Otherwise doesn't follow an If"]
  expect closure_warnings("1. Queue <|_p_>:\n  1. If _p_, wait.\n1. Else, wait.")
    == ["2: this Else or Otherwise doesn't follow an If"]
}

test "a Break or a Continue sees only the loops in its own closure" {
  exit = each("Break", "Continue")
  expect closure_warnings("1. Repeat,\n  1. Queue <|_p_>:\n    1. {exit}.\n1. Wait.")
    == ["1.a.i: this Break or Continue isn't in a loop", "2: this step can never be reached"]
  expect closure_warnings("1. While _p_, queue <|_p_>:\n  1. {exit}.")
    == ["1.a: this Break or Continue isn't in a loop"]
  expect closure_warnings("1. Queue <|_p_>:\n  1. While _p_,\n    1. {exit}.") == []
}

test "a jump has to stay in its closure, and is otherwise prose" {
  steps = """
    1. \{#outside} $
    1. \{#maker} Queue <|_p_>:
       1. \{#inside} $
       1. \{#inner-maker} Queue <|_p_>:
          1. \{#inner} $
          1. Wait.
    1. Queue <|_p_>:
       1. \{#other} $
       1. Wait.
    """
  (place, number, allowed) = each(
    (0, "1", "outside maker"),
    (1, "2.a", "inside inner-maker"),
    (2, "2.b.i", "inner"),
    (3, "3.a", "other"),
  )
  label = each("outside", "maker", "inside", "inner-maker", "inner", "other")
  var written = ""
  for at, piece in steps.split('$').list() {
    written.add(piece + if at == place { "Go to step [#{label}]$" } else { "" })
  }

  if allowed.words().has(label) {
    expect closure_warnings(written.replace("$", " if _p_.")) == []
  } else {
    expect closure_warnings(written.replace("$", "."))
      == ["{number}: a jump can't lead into or out of a closure"]
  }
}

test "a closure has to capture what it uses from outside" {
  name = each("_p_", "_x_", "_later_")
  step = each(makers).replace("$", "<|nothing>")
  expect closure_warnings("1. Let _x_ be 1.\n1. {step}:\n  1. Return {name}.\n1. Let _later_ be 1.")
    == ["2.a: {name} isn't captured by the closure in step 2"]
}

test "the warning names the innermost closure around the use" {
  steps = """
    1. Return a closure with parameters (_v_) that captures nothing and runs the following steps:
       1. Let _t_ be 1.
       1. Return <|_v_ and _p_>:
          1. Return <|nothing>:
             1. Return _v_ + _p_ + _t_.
    """
  expect closure_warnings(steps) == [
    "1.b: _p_ isn't captured by the closure in step 1",
    "1.b.i.1: _v_ isn't captured by the closure in step 1.b.i",
    "1.b.i.1: _p_ isn't captured by the closure in step 1.b.i",
    "1.b.i.1: _t_ isn't captured by the closure in step 1.b.i",
  ]
}

test "a closure's variables don't exist after it, beside it or around it" {
  steps = """
    1. Queue <|nothing>:
       1. Queue a closure with parameters (_v_) and the following steps:
          1. Let _t_ be 1.
       1. Log $.
       1. Queue <|nothing>:
          1. Log $.
    1. Return $.
    """
  name = each("_v_", "_t_", "_typo_")
  expect closure_warnings(steps.replace("$", name))
    == ["1.b", "1.c.i", "2"].map(number => "{number}: {name} is never defined")
}

test "a closure's own variable is apart from one outside that has its name" {
  expect closure_warnings("1. Queue <|nothing>:\n  1. Let _p_ be _p_ + 1.\n  1. Return _p_.")
    == ["1.a: _p_ isn't defined on every path that leads here"]
  expect closure_warnings("1. Queue <|_p_>:\n  1. Let _x_ be 1.\n1. Log _x_.\n1. Let _x_ be 2.")
    == ["2: _x_ isn't defined on every path that leads here"]
}

test "a closure that can't be made is still checked for what it doesn't capture" {
  expect closure_warnings("1. Return.\n1. Queue <|nothing>:\n  1. Let _x_ be _x_ + _p_.") == [
    "2: the steps from here to 2.a can never be reached",
    "2.a: _p_ isn't captured by the closure in step 2",
  ]
}

test "a paragraph may mention what a closure takes or defines" {
  steps = """
    It has _v_, _t_ and _typo_.
    1. Queue a closure with parameters (_v_) that captures _typo_ for the following steps:
       1. Let _t_ be _typo_.
    """
  expect closure_warnings(steps) == ["2: F: _typo_ is never defined", "1: _typo_ is never defined"]
}

fn arity_with(parameters: Str) -> Arity? {
  tokens = marks.tokenize("Queue (it) a closure with {parameters} and the following steps", 1)
  var wording = phrases.split(tokens)
  (extract(edit wording, tokens) else panic("the test makes a closure")).arity
}

expect arity_with("No Parameters (_v_)") == Arity { fewest: 0, most: 0 }

test "a closure's parameters are read as a heading's are" {
  expect arity_with("parameters ()") == Arity { fewest: 0, most: 0 }
  expect arity_with("parameters( _v_ ,\n_w_ )") == Arity { fewest: 2, most: 2 }
  expect arity_with("parameters (_v_ [, _w_])") == Arity { fewest: 1, most: 2 }
  expect arity_with("parameters (_v_, ..._rest_)") == Arity { fewest: 1, most: none }
}

test "a list that no heading could have still makes a closure" {
  list =
    each("(_v_ and _w_)", "(v)", "(_v_, _v_)", "(_v_,)", "((_v_))", "(_v_ [, _w_)", "(_v_]", "(")
  expect arity_with("parameters {list}") is none
}

test "a MatcherContinuation that captures is a closure" {
  steps = """
    1. Let _d_ be a new MatcherContinuation with parameters (_y_) that captures _p_ and performs the
       following steps when called:
       1. Return _y_ + _p_.
    """
  expect closure_warnings(steps) == []
}

test "any word stands for \"closure\", but only if \"captures\" follows" {
  word = each("Matcher", "job", "read-modify-write function", "procédure")
  list = each("parameters (_v_)", "no parameters")
  captures =
    each("that captures _p_", "that CAPTURES nothing", "; it captures _x_", "(captures)", "")
  made = "a % with {list} {captures} for a method with no parameters, with the following steps"
  steps = "1. {each(makers).replace("$", made)}:\n  1. Return _v_ + _p_.\n1. Log _f_(1, 2)."
  alike = if captures is "" | "(captures)" { "closure made" } else { "closure" }
  expect closure_warnings(steps.replace("%", word)) == closure_warnings(steps.replace("%", alike))
}
