import ./helpers { shape, warnings_about }

test "a branch means the same on one line as on several" {
  source = each(
    "1. If _a_, then\n  1. Return _b_.\n1. Else if _c_,\n  1. Let _x_ be 1.\n1. Else,\n  1. Break.",
    "1. If _a_, return _b_.\n1. Otherwise, if _c_, let _x_ be 1.\n1. Otherwise, break.",
    "1. If _a_, return _b_; else if _c_, let _x_ be 1, otherwise break.",
  )
  expect shape(source) == "branch_a_ >leave_b_ other_branch_c_ >let:_x_ otherwise >break_loop"
}

expect shape("1.") == "prose"
expect shape("1. Let _x_ be _y_. Print _x_.") == "let:_x__y_ prose_x_"
expect shape("1. If _a_, let _x_ be 1; return _x_.") == "branch_a_ >let:_x_ >leave_x_"
expect shape("1. If _a_, return; then _b_ is lost.") == "branch_a_ >leave_b_"
expect shape("1. If _a_, return. Then _b_ is lost.") == "branch_a_ >leave prose_b_"

expect shape("1. If _a_, if _b_, return; otherwise, wait.")
  == "branch_a_ >branch_b_ >>leave >otherwise"

expect shape("1. Throw _e_ unless _a_.") == "branch_e__a_ >leave"
expect shape("1. Wait if _a_; otherwise, return.") == "prose_a_ maybe >leave"
expect shape("1. Else, unless _a_, return.") == "other_branch_a_ >leave"

expect shape("1. For each _x_ of _l_, print _x_.") == "counted_loop_l_ >let:_x_ >prose_x_"
expect shape("1. Repeat,\n  1. Wait.") == "endless_loop >prose"
expect shape("1. Repeat.") == "counted_loop"
expect shape("1. Repeat. Afterward:\n  1. Wait.") == "counted_loop maybe >prose"

expect shape("1. Once _a_ ends:\n  1. Return.\n1. Wait.") == "maybe_a_ >leave prose"

expect shape("1. If _a_, let _f_ be these steps of _b_:\n  1. Return _c_.\n1. Wait.")
  == "branch_a_ >maybe_b_ >>leave_c_ >let:_f_ prose"

test "a NOTE step doesn't part an If from its Else" {
  expect warnings_about(
    "1. If _p_, let _x_ be 1.\n1. NOTE: It's rare.\n1. Else, let _x_ be 2.\n1. Log _x_."
  ) == []
}

test "an If runs on to an Else that's past a NOTE" {
  expect warnings_about("1. If _p_, let _x_ be 1. Log _x_.\n1. NOTE: Not _x_.\n1. Else, wait.")
    == ["2: _x_ isn't defined on every path that leads here"]
}

test "only steps that are all NOTE are passed over, and the Else still needs an If" {
  steps = each(
    "1. Wait.\n1. NOTE: It's rare.",
    "1. NOTE: Wait.\n1. NOTE: It's rare.",
    "1. If _p_, wait; else, wait.\n1. NOTE: It's rare.",
    "1. If _p_, wait.\n1. Wait. NOTE: It's rare.",
    "1. If _p_, wait.\n1. Note.",
    "1. If _p_, wait.\n1. NOTE: Do this:\n  1. Wait.",
  )
  expect warnings_about("{steps}\n1. Else, wait.")
    == ["3: this Else or Otherwise doesn't follow an If"]
}
