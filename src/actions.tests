import ./helpers { contexts, in_any_case, shape, terms_of, warnings_about }

fn action_of(wording: Str) -> Action? { parse(terms_of(wording))?.0 }

expect action_of("Let _x_ be _y_.") == :define(["_x_"])
expect action_of("let _a_, _b_, and _c_ be 0") == :define(["_a_", "_b_", "_c_"])
expect action_of("Let (_a_, _b_) be _pair_") == :define(["_a_", "_b_"])
expect action_of("Break out of the loop.") == :break_loop
expect action_of("Continue if _x_ is 0.") == :continue_loop
expect action_of("Go to step 3.") == :jump(none)

test "returns and jumps have several wordings" {
  expect action_of(each("Return.", "Return ? @F(_x_).", "Throw a *TypeError*.")) == :leave

  lead = each("Go to step", "Go back to", "Jump to the step labeled", "Return to step")
  expect action_of("{lead} [#a].") is some(:jump(some(target))) and target.text == "[#a]"
}

test "wording that only resembles a stock phrase is prose" {
  wording = each(
    "Let _x_ run.",
    "Let _r_.[[Key]] be 1.",
    "Let be.",
    "Let _list_[_i_] be 1.",
    "Let (the _x_ value) be 1.",
    "Break _text_ into lines.",
    "Continue reading _file_.",
    "Go to the next page.",
    "Return to the top.",
    "Returns vary.",
    "`Return` is a key.",
    "\"Return\" is a key.",
  )
  expect action_of(wording) is none
}

test "\"Return to the caller\" means what Return does, wherever it stands" {
  context = each(contexts)
  before = each(
    "",
    "Log _a_ and ",
    "Log _a_, then ",
    "Log _a_; ",
    "If _a_, ",
    "If _a_ is 0 and ",
    "If _a_, wait; otherwise (it's odd): ",
    "For each _k_ of _a_ do ",
    "Let _x_ be 1 if _a_; otherwise, ",
    "Optionally ",
    "Assert: we wait and ",
  )
  after = each("", " if _b_", " with _b_", " - it has _b_", " (see _b_)", " and let _y_ be _b_")
  step = context.replace("$", "{before}${after}")
  word = in_any_case("Return")
  expect shape(step.replace("$", "{word} to the caller")) == shape(step.replace("$", word))
}

test "a branch that returns to the caller doesn't have to define anything" {
  steps = """
    1. Assert: The steps above close _p_ and return normally. Let _y_ be 0.
    1. If _p_ is 0, let _x_ be 1.
    1. Else, return to the caller.
    1. Return _x_ + _y_.
    """
  expect warnings_about(steps) == []
}

test "any other \"Return to\" is prose, or a jump" {
  place = each(
    "the callers",
    "the caller's loop",
    "the caller’s loop",
    "the caller-supplied state",
    "the top",
    "the",
    "caller",
    "its caller",
    "the \"caller\"",
  )
  expect shape("1. Return to {place}.") == "prose"
  expect shape("1. Return back to the caller.") == "prose"
  expect shape("1. Return to step [#caller].") == "jump:[#caller]"
}

test "\"Throw away\" is prose, wherever it stands" {
  before = each("", "Log _b_ and ", "If _b_, ", "If _b_, return; ", "Let _x_ be 1 if _b_; else ")
  after = each("", " _a_", " _a_ if _b_", " _a_ and return", " _a_, if any; otherwise _b_")
  step = each(contexts).replace("$", "{before}${after}")
  expect shape(step.replace("$", in_any_case("Throw away"))) == shape(step.replace("$", "Discard"))
}

expect shape("1. Throw \"away\".") == "leave"

test "a comma before an action's condition changes nothing" {
  context = each(contexts)
  before = each("", "Log _b_ and ", "If _b_, ", "While _b_, log it, then ", "If _b_, wait; else ")
  action = each(
    "Break",
    "Break out of the loop",
    "Continue",
    "Return",
    "Return _b_",
    "Return to the caller",
    "Throw _b_",
    "Go to step [#a]",
    "Let _x_ be 1",
  )
  step = context.replace("$", "{before}{action}$")
  for condition in ["if _a_", "UNLESS _a_", "if any", "if _a_; else break", "if _a_, and return"] {
    expect shape(step.replace("$", ", {condition}")) == shape(step.replace("$", " {condition}"))
  }
}
