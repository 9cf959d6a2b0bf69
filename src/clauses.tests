import ./helpers { contexts, in_any_case, rest_of_if, shape, whole_sentences }

test "a branch means the same on one line as on several" {
  source = each(
    "1. If _a_, then\n  1. Return _b_.\n1. Else if _c_,\n  1. Let _x_ be 1.\n1. Else,\n  1. Break.",
    "1. If _a_, return _b_.\n1. Otherwise, if _c_, let _x_ be 1.\n1. Otherwise, break.",
    "1. If _a_, return _b_; else if _c_, let _x_ be 1, otherwise break.",
  )
  expect shape(source) == "branch_a_ >leave_b_ other_branch_c_ >let:_x_ otherwise >break_loop"
}

expect shape("1.") == "prose"
expect shape("1. Let _x_ be _y_. Print _x_.") == "let:_x__y_ prose_x_"
expect shape("1. If _a_, let _x_ be 1; return _x_.") == "branch_a_ >let:_x_ >leave_x_"
expect shape("1. If _a_, return; then _b_ is lost.") == "branch_a_ >leave_b_"
expect shape("1. If _a_, return. Then _b_ is lost.") == "branch_a_ >leave prose_b_"

expect shape("1. If _a_, if _b_, return; otherwise, wait.")
  == "branch_a_ >branch_b_ >>leave >otherwise"

expect shape("1. Throw _e_ unless _a_.") == "branch_e__a_ >leave"
expect shape("1. Wait if _a_; otherwise, return.") == "prose_a_ maybe >leave"
expect shape("1. Else, unless _a_, return.") == "other_branch_a_ >leave"

expect shape("1. For each _x_ of _l_, print _x_.") == "counted_loop_l_ >let:_x_ >prose_x_"
expect shape("1. Repeat,\n  1. Wait.") == "endless_loop >prose"
expect shape("1. Repeat.") == "counted_loop"
expect shape("1. Repeat. Afterward:\n  1. Wait.") == "counted_loop maybe >prose"

expect shape("1. Once _a_ ends:\n  1. Return.\n1. Wait.") == "maybe_a_ >leave prose"

expect shape("1. If _a_, let _f_ be these steps of _b_:\n  1. Return _c_.\n1. Wait.")
  == "branch_a_ >maybe_b_ >>leave_c_ >let:_f_ prose"

test "a full stop ends a branch or a loop, unless an Else holds it open" {
  expect shape("1. If _a_, let _x_ be 1. Return _x_.") == "branch_a_ >let:_x_ leave_x_"
  expect shape("1. Let _x_ be 1 if _a_. Return _x_.") == "branch_a_ >let:_x_ leave_x_"
  expect shape("1. While _a_, if _b_, return. Break.")
    == "counted_loop_a_ >branch_b_ >>leave break_loop"
  expect shape("1. If _a_, return _b_. If _c_, let _x_ be 1. Otherwise, break.")
    == "branch_a_ >leave_b_ branch_c_ >let:_x_ otherwise >break_loop"
  expect shape("1. If _a_, wait. Close it if _b_. Otherwise, break.")
    == "branch_a_ >prose_b_ otherwise >break_loop"
  expect shape("1. If _a_, wait. Return. Otherwise, wait. Break.")
    == "branch_a_ >leave otherwise break_loop"
  expect shape("1. If _a_, wait. Return.\n1. Else, wait. Break.")
    == "branch_a_ >leave otherwise >break_loop"
}

test "a condition that comes last ends with its action, but an Else still finds it" {
  expect shape("1. Let _x_ be 1 if _a_; log _x_.") == "branch_a_ >let:_x_ prose_x_"
  expect shape("1. If _c_, return if _a_. Let _x_ be 1.\n1. Else, wait.")
    == "branch_c_ >branch_a_ >>leave >let:_x_ otherwise"
  expect shape("1. Return if _a_. That's rare. Otherwise, break.")
    == "branch_a_ >leave otherwise >break_loop"
  expect shape("1. Return if _a_. NOTE: That's rare.\n1. Else, break.")
    == "branch_a_ >leave otherwise >break_loop"
}

test "whole sentences mean the same in one step as in a step each" {
  (first, second, third) = (each(whole_sentences), each(whole_sentences), each(whole_sentences))
  expect shape("1. {first}. {second}. {third}.".replace("$", ""))
    == shape("1. {first}.\n1. {second}.\n1. {third}.".replace("$", ""))
}

test "an Else step finds the If that ends the step above, past sentences that are finished" {
  first = each(whole_sentences.filter(text => text.ends_with("_b_") and not text.starts_with("If")))
  rest = "If _c_, wait.\n1. Else, break."
  expect shape("1. {first}. {rest}".replace("$", ""))
    == shape("1. {first}.\n1. {rest}".replace("$", ""))
}

expect shape("1. For each own, open _k_ of _a_, do return _k_.")
  == "counted_loop_a_ >let:_k_ >prose >leave_k_"

test "a For each defines the names in its header, whatever prose its body has" {
  (header, names) = each(
    ("attempt", ""),
    ("line after _a_", ""),
    ("element of _a_", ""),
    ("_k_ of _a_", "_k_"),
    ("_k_, _v_ in _a_", "_k__v_"),
    ("element, _k_, of _a_", "_k_"),
    ("own, enumerable key _k_ of _a_, do", "_k_"),
  )
  body = "copy _x_{each("", " and _y_")} {each("of", "in", "from", "between", "such")} _b_"
  joined = each("", " and return")
  found = shape("1. For each {header}{each(",", ":", " do", " then")} {body}{joined}.")
  expect found.split(' ').filter(part => part.contains("let:")) == [">let:{names}"]
  expect found.contains("_x_") and found.ends_with(">leave") == not joined.is_empty()
}

test "\"Return to the caller\" means what Return does, wherever it stands" {
  context = each(contexts)
  before = each(
    "",
    "Log _a_ and ",
    "Log _a_, then ",
    "Log _a_; ",
    "If _a_, ",
    "If _a_ is 0 and ",
    "If _a_, wait; otherwise (it's odd): ",
    "For each _k_ of _a_ do ",
    "Let _x_ be 1 if _a_; otherwise, ",
    "Optionally ",
    "Assert: we wait and ",
  )
  after = each("", " if _b_", " with _b_", " - it has _b_", " (see _b_)", " and let _y_ be _b_")
  step = context.replace("$", "{before}${after}")
  word = in_any_case("Return")
  expect shape(step.replace("$", "{word} to the caller")) == shape(step.replace("$", word))
}

test "any other \"Return to\" is prose, or a jump" {
  place = each(
    "the callers",
    "the caller's loop",
    "the caller’s loop",
    "the caller-supplied state",
    "the top",
    "the",
    "caller",
    "its caller",
    "the \"caller\"",
  )
  expect shape("1. Return to {place}.") == "prose"
  expect shape("1. Return back to the caller.") == "prose"
  expect shape("1. Return to step [#caller].") == "jump:[#caller]"
}

test "whole sentences mean the same in a branch that runs on as in a substep each" {
  outer = each(
    "1. If _c_,$\n1. Else, break.",
    "1. If _c_, wait.\n1. Otherwise,$",
    "1. If _c_, wait.\n1. Else if _d_,$",
    "1. If _c_, wait.\n1. Else if _d_,$\n1. Else, break.",
  )

  // A condition in prose is left out, since the If around it takes its Else (REVIEWS.md).
  inner =
    whole_sentences.filter(text => not text.starts_with("Log")).map(text => text.replace("$", ""))
  body: List<Text> = ["Let _z_ be 1", each(inner), each(inner), "Return _x_"]
  expect shape(outer.replace("$", " {body.join(". ")}."))
    == shape(outer.replace("$", "\n  1. {body.join(".\n  1. ")}."))
}

test "an Else in the same step holds open its own If, and nothing inside that" {
  inner = each(
    "While _a_, let _x_ be _b_",
    "For each _y_ of _a_, if _y_, break; else, log _b_",
    "If _a_, let _x_ be 1; otherwise, let _y_ be _b_",
    "If _a_, wait. Otherwise, continue",
  )
  expect shape("1. If _c_, wait. {inner}. Let _z_ be 1. Else, break.")
    == shape("1. If _c_,\n  1. {inner}.\n  1. Let _z_ be 1.\n1. Else, break.")
}

test "an If ends at its full stop after an Else if that returns" {
  expect shape("1. Else if _a_, return. If _b_, let _x_ be 1. Log _x_.")
    == "other_branch_a_ >leave otherwise >branch_b_ >>let:_x_ >prose_x_"
}

test "bullets stay in the branch or the loop that leads to them, up to its full stop" {
  header = each("While _c_:", "If _c_, then", "While _c_, do these:\n  - Wait")
  (rest, end) = (rest_of_if().replace(".", ";"), each("", ";"))
  expect shape("1. {header}\n  - If _e_, break{end}\n  - If {rest}. Log _x_.")
    == shape("1. {header}\n  1. If _e_, break.\n  1. If {rest}.\n1. Log _x_.")
}

test "a comma before an action's condition changes nothing" {
  context = each(contexts)
  before = each("", "Log _b_ and ", "If _b_, ", "While _b_, log it, then ", "If _b_, wait; else ")
  action = each(
    "Break",
    "Break out of the loop",
    "Continue",
    "Return",
    "Return _b_",
    "Return to the caller",
    "Throw _b_",
    "Go to step [#a]",
    "Let _x_ be 1",
  )
  step = context.replace("$", "{before}{action}$")
  for condition in ["if _a_", "UNLESS _a_", "if any", "if _a_; else break", "if _a_, and return"] {
    expect shape(step.replace("$", ", {condition}")) == shape(step.replace("$", " {condition}"))
  }
}

test "\"Repeat the following steps\" means what Repeat does, whatever is around it" {
  before = each("", "Wait. ", "If _a_, ", "Otherwise, ", "Optionally ", "Assert: We ")
  after = each(":", ",", " until _a_:", " 3 times:", " while _a_:", ": let _x_ be 1.")
  step = "1. {before}${after}{each("", "\n  1. Break.")}"
  expect shape(step.replace("$", in_any_case("Repeat the following steps")))
    == shape(step.replace("$", "Repeat"))
}

expect shape("1. Repeat the following steps, while _a_:\n  1. Wait.")
  == "counted_loop >counted_loop_a_ >>prose"

test "\"Throw away\" is prose, wherever it stands" {
  before = each("", "Log _b_ and ", "If _b_, ", "If _b_, return; ", "Let _x_ be 1 if _b_; else ")
  after = each("", " _a_", " _a_ if _b_", " _a_ and return", " _a_, if any; otherwise _b_")
  step = each(contexts).replace("$", "{before}${after}")
  expect shape(step.replace("$", in_any_case("Throw away"))) == shape(step.replace("$", "Discard"))
}

expect shape("1. Throw \"away\".") == "leave"

test "a bullet doesn't go back into a loop that an Else has ended" {
  expect shape("1. If _c_, while _d_:\n  - If _a_, wait; else, wait; else, wait\n  - If _b_, wait.")
    == "branch_c_ >counted_loop_d_ >>branch_a_ >>otherwise otherwise >branch_b_"
}
