import ./helpers { rest_of_if, shape, warnings_about, whole_sentences }

// A branch or a loop ends with its sentence.

test "a full stop ends a branch or a loop, unless an Else holds it open" {
  expect shape("1. If _a_, let _x_ be 1. Return _x_.") == "branch_a_ >let:_x_ leave_x_"
  expect shape("1. Let _x_ be 1 if _a_. Return _x_.") == "branch_a_ >let:_x_ leave_x_"
  expect shape("1. While _a_, if _b_, return. Break.")
    == "counted_loop_a_ >branch_b_ >>leave break_loop"
  expect shape("1. If _a_, return _b_. If _c_, let _x_ be 1. Otherwise, break.")
    == "branch_a_ >leave_b_ branch_c_ >let:_x_ otherwise >break_loop"
  expect shape("1. If _a_, wait. Close it if _b_. Otherwise, break.")
    == "branch_a_ >prose_b_ otherwise >break_loop"
  expect shape("1. If _a_, wait. Return. Otherwise, wait. Break.")
    == "branch_a_ >leave otherwise break_loop"
  expect shape("1. If _a_, wait. Return.\n1. Else, wait. Break.")
    == "branch_a_ >leave otherwise >break_loop"
}

test "whole sentences mean the same in one step as in a step each" {
  (first, second, third) = (each(whole_sentences), each(whole_sentences), each(whole_sentences))
  expect shape("1. {first}. {second}. {third}.".replace("$", ""))
    == shape("1. {first}.\n1. {second}.\n1. {third}.".replace("$", ""))
}

test "a condition that comes last ends with its action, but an Else still finds it" {
  expect shape("1. Let _x_ be 1 if _a_; log _x_.") == "branch_a_ >let:_x_ prose_x_"
  expect shape("1. If _c_, return if _a_. Let _x_ be 1.\n1. Else, wait.")
    == "branch_c_ >branch_a_ >>leave >let:_x_ otherwise"
  expect shape("1. Return if _a_. That's rare. Otherwise, break.")
    == "branch_a_ >leave otherwise >break_loop"
  expect shape("1. Return if _a_. NOTE: That's rare.\n1. Else, break.")
    == "branch_a_ >leave otherwise >break_loop"
}

test "the Else of a later If doesn't hold an earlier branch or loop open" {
  expect warnings_about(
    "1. If _p_, let _x_ be 1. If _p_ is 2, return _x_; otherwise, return 0.\n1. Wait."
  ) == ["1: _x_ isn't defined on every path that leads here", "2: this step can never be reached"]
  expect warnings_about(
    "1. While _p_, wait. If _p_, let _x_ be 1.\n1. Else, let _x_ be 2.\n1. Return _x_."
  ) == []
}

// An Else makes it run on.

test "an Else step finds the If that ends the step above, past sentences that are finished" {
  first = each(whole_sentences.filter(text => text.ends_with("_b_") and not text.starts_with("If")))
  rest = "If _c_, wait.\n1. Else, break."
  expect shape("1. {first}. {rest}".replace("$", ""))
    == shape("1. {first}.\n1. {rest}".replace("$", ""))
}

test "whole sentences mean the same in a branch that runs on as in a substep each" {
  outer = each(
    "1. If _c_,$\n1. Else, break.",
    "1. If _c_, wait.\n1. Otherwise,$",
    "1. If _c_, wait.\n1. Else if _d_,$",
    "1. If _c_, wait.\n1. Else if _d_,$\n1. Else, break.",
  )

  // A condition in prose is left out, since the If around it takes its Else, a known fault.
  inner =
    whole_sentences.filter(text => not text.starts_with("Log")).map(text => text.replace("$", ""))
  body: List<Text> = ["Let _z_ be 1", each(inner), each(inner), "Return _x_"]
  expect shape(outer.replace("$", " {body.join(". ")}."))
    == shape(outer.replace("$", "\n  1. {body.join(".\n  1. ")}."))
}

test "an Else in the same step holds open its own If, and nothing inside that" {
  inner = each(
    "While _a_, let _x_ be _b_",
    "For each _y_ of _a_, if _y_, break; else, log _b_",
    "If _a_, let _x_ be 1; otherwise, let _y_ be _b_",
    "If _a_, wait. Otherwise, continue",
  )
  expect shape("1. If _c_, wait. {inner}. Let _z_ be 1. Else, break.")
    == shape("1. If _c_,\n  1. {inner}.\n  1. Let _z_ be 1.\n1. Else, break.")
}

test "an If ends at its full stop after an Else if that returns" {
  expect shape("1. Else if _a_, return. If _b_, let _x_ be 1. Log _x_.")
    == "other_branch_a_ >leave otherwise >branch_b_ >>let:_x_ >prose_x_"
}

// So does a list of bullets.

test "bullets stay in the branch or the loop that leads to them, up to its full stop" {
  header = each("While _c_:", "If _c_, then", "While _c_, do these:\n  - Wait")
  (rest, end) = (rest_of_if().replace(".", ";"), each("", ";"))
  expect shape("1. {header}\n  - If _e_, break{end}\n  - If {rest}. Log _x_.")
    == shape("1. {header}\n  1. If _e_, break.\n  1. If {rest}.\n1. Log _x_.")
}

test "a bullet doesn't go back into a loop that an Else has ended" {
  expect shape("1. If _c_, while _d_:\n  - If _a_, wait; else, wait; else, wait\n  - If _b_, wait.")
    == "branch_c_ >counted_loop_d_ >>branch_a_ >>otherwise otherwise >branch_b_"
}
