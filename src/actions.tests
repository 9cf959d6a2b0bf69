import ./helpers { terms_of }

fn action_of(wording: Str) -> Action? { parse(terms_of(wording))?.0 }

expect action_of("Let _x_ be _y_.") == :define(["_x_"])
expect action_of("let _a_, _b_, and _c_ be 0") == :define(["_a_", "_b_", "_c_"])
expect action_of("Let (_a_, _b_) be _pair_") == :define(["_a_", "_b_"])
expect action_of("Break out of the loop.") == :break_loop
expect action_of("Continue if _x_ is 0.") == :continue_loop
expect action_of("Go to step 3.") == :jump(none)

test "returns and jumps have several wordings" {
  expect action_of(each("Return.", "Return ? @F(_x_).", "Throw a *TypeError*.")) == :leave

  lead = each("Go to step", "Go back to", "Jump to the step labeled", "Return to step")
  expect action_of("{lead} [#a].") is some(:jump(some(target))) and target.text == "[#a]"
}

test "wording that only resembles a stock phrase is prose" {
  wording = each(
    "Let _x_ run.",
    "Let _r_.[[Key]] be 1.",
    "Let be.",
    "Let _list_[_i_] be 1.",
    "Let (the _x_ value) be 1.",
    "Break _text_ into lines.",
    "Continue reading _file_.",
    "Go to the next page.",
    "Return to the top.",
    "Returns vary.",
    "`Return` is a key.",
    "\"Return\" is a key.",
  )
  expect action_of(wording) is none
}
