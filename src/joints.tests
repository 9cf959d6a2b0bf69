import ./helpers { shape, warnings_about, whole_sentences }

test "a joined action follows what precedes it, in the same branch or loop" {
  expect shape("1. Log _a_ and then return _b_.") == "prose_a_ leave_b_"
  expect shape("1. Let _x_ and _y_ be _a_ and _b_ and return.") == "let:_x__y__a__b_ leave"
  expect shape("1. Let _x_ be _a_ as if by a getter and return.") == "let:_x__a_ leave"
  expect shape("1. If _a_, log _b_ and return; else log _c_ and break.")
    == "branch_a_ >prose_b_ >leave otherwise >prose_c_ >break_loop"
  expect shape("1. For each _k_, _v_ in _m_ do log _v_ and continue.")
    == "counted_loop_m_ >let:_k__v_ >prose >prose_v_ >continue_loop"
  expect shape("1. Let _x_ be 1 if _a_; otherwise 2 and return _x_.") == "let:_x__a_ leave_x_"
  expect shape("1. Let _x_ be 1 if _a_; otherwise, then return.")
    == "branch_a_ >let:_x_ otherwise >prose >leave"
  expect shape("1. Break out of the loop and return _x_.") == "prose leave_x_"
  expect shape("1. If _c_ is break, continue, and return, then break.") == "branch_c_ >break_loop"
  expect shape("1. If _a_, NOTE: close it and return, then break.") == "branch_a_"
}

test "a definition counts after \"and\", in the same branch" {
  steps = """
    1. Let _x_ be 1 and let _y_ be _x_.
    1. If _p_ is 0, set _x_ to 2 and return _x_.
    1. Else, let _z_ be _y_.
    1. Return _z_.
    """
  expect warnings_about(steps) == []
}

test "a return counts after \"and\" or \"then\", but not in a condition" {
  steps = """
    1. If _p_ is 0 and return is allowed, then
       1. Log _p_.
    1. Else, log _p_, then throw an error.
    1. Close _p_ and return.
    1. Log _p_.
    """
  expect warnings_about(steps) == ["4: this step can never be reached"]
}

test "wording that only seems to join on a return doesn't end the algorithm" {
  step = each(
    "Log \"open and return\".",
    "Log _p_ (close it and return).",
    "NOTE: Callers close _p_ and return.",
    "Log _p_, NOTE: callers close it and return.",
    "Log _p_ if it's open and return is allowed.",
    "Finally, if _p_ is open, close it and return.",
    "Log _p_, and if it's open, then return.",
    "Log _p_ and continue reading it.",
  )
  expect warnings_about("1. {step}\n1. Wait.") == []
}

test "a condition that comes last governs only the action before it" {
  expect warnings_about("1. Let _x_ be 1, and let _y_ be 2 if _x_ is _p_.\n1. Return _y_ + _x_.")
    == ["2: _y_ isn't defined on every path that leads here"]

  joint = each(", and", ", then", " then", ";", "; and", ". Then")
  expect warnings_about("1. Let _y_ be 1 if _p_{joint} let _x_ be 2.\n1. Return _y_ + _x_.")
    == ["2: _y_ isn't defined on every path that leads here"]
}

test "an If in the middle of prose governs what's joined to its body" {
  expect shape("1. Finally, if _a_, close it and return; otherwise, break.")
    == "prose_a_ branch >leave otherwise >break_loop"
  expect shape("1. Close _a_, if it's open, and return.") == "prose_a_ leave"
  expect shape("1. If _b_, close _a_, if it's open, and return.") == "branch_b_ >prose_a_ >leave"
  expect shape("1. Close _a_ if it's open, then return.") == "prose_a_ leave"
  expect shape("1. Let _x_ be 1, if _a_, then return.") == "branch_a_ >let:_x_ leave"
}

test "an If means the same when it's joined to an action as in a sentence of its own" {
  first = each("Let _z_ be _c_", "Let _z_ be the last, if any, of _c_", "Return _c_", "Go to [#a]")
  joint = each(" and", ", and", " then", ", then", ", and then")
  second = each(
    whole_sentences.filter(text => text.starts_with("If") or text.starts_with("Unless"))
      + ["If _a_, let _x_ be 1 if _b_; otherwise 2", "If _a_, let _x_ be 1, and if _x_, break"]
  ).replace("$", "")
  expect shape("1. {first}{joint} {second}.") == shape("1. {first}. {second}.")
}

test "an If after \"and\" or \"then\" isn't the condition of the Let before it" {
  expect warnings_about("1. Let _x_ be 1, and if _p_ is 0, then return.\n1. Return _x_.") == []
  expect warnings_about("1. Let _x_ be 1, then if _x_ is 0, return.\n1. Return _x_.") == []
}
