// Writes each clause as its kind and its uses, after a > for each level of depth.
fn shape(source: Str) -> Text {
  steps = document.parse("# @F()\n{source}")[1].steps
  parts = outline(steps).map(clause => {
    kind = match clause.kind {
      :action(:define(names)) => "let:{names.join("")}"
      :action(action) => "{action}"
      else => "{clause.kind}"
    }

    "{">".repeat(clause.depth)}{kind.trim_prefix(":")}{clause.uses.map(use => use.text).join("")}"
  })

  parts.join(" ")
}

test "a branch means the same on one line as on several" {
  source = each(
    "1. If _a_, then\n  1. Return _b_.\n1. Else if _c_,\n  1. Let _x_ be 1.\n1. Else,\n  1. Break.",
    "1. If _a_, return _b_.\n1. Otherwise, if _c_, let _x_ be 1.\n1. Otherwise, break.",
    "1. If _a_, return _b_; else if _c_, let _x_ be 1, otherwise break.",
    "1. If _a_, return _b_. If _c_, let _x_ be 1. Otherwise, break.",
  )
  expect shape(source) == "branch_a_ >leave_b_ other_branch_c_ >let:_x_ otherwise >break_loop"
}

expect shape("1.") == "prose"
expect shape("1. Let _x_ be _y_. Print _x_.") == "let:_x__y_ prose_x_"
expect shape("1. If _a_, let _x_ be 1; return _x_.") == "branch_a_ >let:_x_ >leave_x_"
expect shape("1. If _a_, return; then _b_ is lost.") == "branch_a_ >leave_b_"
expect shape("1. If _a_, return. Then _b_ is lost.") == "branch_a_ >leave prose_b_"

expect shape("1. If _a_, if _b_, return; otherwise, wait.")
  == "branch_a_ >branch_b_ >>leave >otherwise"

expect shape("1. Throw _e_ unless _a_.") == "branch_e__a_ >leave"
expect shape("1. Wait if _a_; otherwise, return.") == "prose_a_ maybe >leave"
expect shape("1. Else, unless _a_, return.") == "other_branch_a_ >leave"

expect shape("1. For each _x_ of _l_, print _x_.") == "counted_loop_l_ >let:_x_ >prose_x_"
expect shape("1. Repeat,\n  1. Wait.") == "endless_loop >prose"
expect shape("1. Repeat.") == "counted_loop"
expect shape("1. Repeat. Afterward:\n  1. Wait.") == "counted_loop maybe >prose"

expect shape("1. When _a_ ends:\n  1. Return.\n1. Wait.") == "maybe_a_ >leave prose"

expect shape("1. If _a_, let _f_ be these steps of _b_:\n  1. Return _c_.\n1. Wait.")
  == "branch_a_ >maybe_b_ >>leave_c_ >let:_f_ prose"

test "a full stop ends a branch or a loop, unless an Else holds it open" {
  expect shape("1. If _a_, let _x_ be 1. Return _x_.") == "branch_a_ >let:_x_ leave_x_"
  expect shape("1. Let _x_ be 1 if _a_. Return _x_.") == "branch_a_ >let:_x_ leave_x_"
  expect shape("1. While _a_, if _b_, return. Break.")
    == "counted_loop_a_ >branch_b_ >>leave break_loop"
  expect shape("1. If _a_, wait. Return. Otherwise, wait. Break.")
    == "branch_a_ >leave otherwise break_loop"
  expect shape("1. If _a_, wait. Return.\n1. Else, wait. Break.")
    == "branch_a_ >leave otherwise >break_loop"
}

test "a Let's other value isn't an Else" {
  expect shape("1. Let _x_ be 1 if _a_; otherwise _b_.") == "let:_x__a__b_"
  expect shape("1. If _c_, let _x_ be 1 if _a_; else 2; else, return.")
    == "branch_c_ >let:_x__a_ otherwise >leave"
  expect shape("1. If _c_, wait. Let _x_ be 1 if _a_; otherwise 2.") == "branch_c_ let:_x__a_"
  expect shape("1. If _c_, let _x_ be 1; otherwise, log _b_.") == "branch_c_ >let:_x_ otherwise_b_"
  expect shape("1. If _c_, let _x_ be the last, if any; otherwise, log _b_.")
    == "branch_c_ >let:_x_ otherwise_b_"
}
