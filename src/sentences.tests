import ./helpers { contexts, in_any_case, keys, rest_of_if, shape, warnings_about, whole_sentences }

fn phrases_of(wording: Str) -> List<Text> {
  phrases.split(marks.tokenize(wording, 1)).map(phrase => keys(phrase.terms))
}

expect phrases_of("A; b. C, otherwise d.") == ["a", "b", "c", "otherwise d"]
expect phrases_of("A (b; c. D), i.e. return _r_.Key") == ["a ( , i . e . return _r_ . key"]
expect phrases_of("A. NOTE: b. Return; c") == ["a", "note"]
expect phrases_of("A, Note: b; c") == ["a , note"] and phrases_of("A NOTE: b; c") == ["a note"]
expect phrases_of("A note: b; c") == ["a note : b", "c"]
expect phrases_of(";. ;") == []

// Full stops and abbreviations.

test "a sentence means the same with a remark that has dots in it" {
  sentence = each(whole_sentences)
  remark = each(
    ", e.g. 0",
    ", e.g. Infinity",
    ", E.g. *true*",
    ", i.e., 0",
    ", i.e. `null`",
    ", cf. @G",
    " vs. NaN",
    " or approx. 3",
    " in 1 ... 5",
    " in 1.. 5",
    " or 1.5",
    " or 1, 2, etc. (see below)",
    " or the max. size",
  )
  expect shape("1. {sentence.replace("$", remark)}.") == shape("1. {sentence.replace("$", "")}.")
}

test "an abbreviation in a condition doesn't end its branch" {
  expect warnings_about("1. If _p_ is small, i.e. _p_ < 3, then let _x_ be 1.\n1. Return _x_.")
    == ["2: _x_ isn't defined on every path that leads here"]
  expect warnings_about("1. If _p_ is small, e.g. 0, then return.\n1. Wait.") == []
}

test "a capital begins a sentence after a list that trails off" {
  expect shape("1. If _a_, log 1, 2, {each("etc.", "...")} Return.") == "branch_a_ leave"
}

test "a full stop ends a sentence, whatever the case of the stock phrase after it" {
  first = each("Wait", "If _c_, wait", "Let _z_ be 1", "Let _z_ be _c_", "While _c_, log (it)")
  second = each("Let _x_ be _a_", "If _a_, break", "Return", "Go to step [#a]", "While _a_, wait")
  expect shape("1. {first}. {each(second, second.lower_ascii())}.")
    == shape("1. {first}.\n1. {second}.")
}

test "a stock phrase in lower case can begin a sentence" {
  expect warnings_about("1. let _x_ be 1. return _x_.\n1. wait.")
    == ["2: this step can never be reached"]
}

// Ifs that no full stop comes straight before.

test "a sentence means the same however its If is led in" {
  (context, rest) = (each(contexts), rest_of_if())
  lead = in_any_case(each("But if", "Only if", "**If**"))
  expect shape(context.replace("$", "{lead} {rest}")) == shape(context.replace("$", "If {rest}"))
}

test "an If begins a sentence after a remark, a bullet or a full stop that's enclosed" {
  (context, rest) = (each(contexts), rest_of_if())
  for (lead, plain) in [
    ("(See _r_) If", "See _r_. If"),
    ("(See it.) (Or _r_) if", "See _r_. If"),
    ("(See _r_.) But if", "See _r_. If"),
    ("(See _r_) **If**", "See _r_. If"),
    ("Log \"_r_.\" If", "Log _r_. If"),
    ("Log 'it.' If", "Log it. If"),
    ("Log ‘it.’\n  IF", "Log it. If"),
    ("While _r_, log “it.” If", "While _r_, log it. If"),
    ("Let _z_ be 1 (or \"one.\") If", "Let _z_ be 1. If"),
    ("Assert: _r_ is \"it.\" If", "Assert: _r_ is it. If"),
    ("Do these:\n  - If", "Do these. If"),
    ("Wait.\n\n  * If", "Wait. If"),
    ("While _r_, break\n  + If", "While _r_, break. If"),
    ("Do these:\n  • If _r_, let _z_ be 1;\n  • If", "Do these. If _r_, let _z_ be 1. If"),
  ] {
    expect shape(context.replace("$", "{lead} {rest}"))
      == shape(context.replace("$", "{plain} {rest}"))
  }
}

test "an If begins no sentence after other wording" {
  lead = each(
    "And if",
    "But only if",
    "*If*",
    "**If it,",
    "[Legacy] If",
    "Log it; but if",
    "Log it only if",
    "Log (it) If",
    "Log \"it\" If",
    "Log \"it.\" if",
    "Log `it.` If",
    "Log it - If",
    "Log it\n  - if",
    "Log it\n  *If*",
    "Log it\n  - If-Match",
  )
  expect shape("1. {lead} _a_, let _x_ be 1.").split(' ').last() == "prose_a__x_"
}

// "When" and "Optionally".

test "a sentence that begins with When or Whenever means what it does with If" {
  (context, word) = (each(contexts), in_any_case(each("When", "Whenever")))
  rest = each(
    whole_sentences.filter_map(text => text.strip_prefix("If ").map(own => own.replace("$", "")))
      + ["_a_", "any, return", "_a_ and return is allowed, close it and let _x_ be 1"]
  )
  expect shape(context.replace("$", "{word} {rest}")) == shape(context.replace("$", "If {rest}"))
}

test "an optional sentence means what it does after \"If it's wanted,\"" {
  context = each(contexts)
  lead = in_any_case(each("Optionally", "(Optional)")) + each("", ",")
  rest = each(whole_sentences + ["", "log _a_ and return", "do so and break", "Repeat,"])
    .replace("$", "")
  expect shape(context.replace("$", "{lead} {rest}"))
    == shape(context.replace("$", "If it's wanted, {rest}"))
}

test "a step that begins with When or is optional may not happen" {
  step =
    each("When _p_ is 0, close it and let _x_ be 1.", "(Optional) If _p_ is 0, then let _x_ be 1.")
  expect warnings_about("1. {step}\n1. Return _x_.")
    == ["2: _x_ isn't defined on every path that leads here"]
}

test "a When takes an Otherwise, and an optional return cuts off nothing" {
  steps = """
    1. When _p_ is 0, let _x_ be 1.
    1. Otherwise, let _x_ be 2.
    1. Whenever _x_ is 1, close _p_ and return.
    1. Optionally, log _x_ and return.
    1. Let _y_ be the time when _p_ was made.
    1. Return _x_ + _y_.
    """
  expect warnings_about(steps) == []
}

test "anywhere but at the start of a sentence, those words are prose" {
  word = each("when", "Whenever", "Optionally,", "(Optional)")
  step = each(
    "Let _x_ be the time $ _a_ was made.",
    "Log it; $ _a_, close it and return.",
    "Log it, and $ _a_, close it and return.",
    "If _c_, $ _a_, close it and return.",
    "If _c_, wait. Otherwise, $ _a_, let _x_ be 1.",
    "Log it, e.g. $ _a_, and return.",
    "\"$\" _a_, close it and return.",
    "NOTE: Wait. $ _a_, return.",
  )
  expect shape("1. {step.replace("$", word)}") == shape("1. {step.replace("$", "soon")}")
}

test "other words and remarks at the start of a sentence are prose" {
  lead = each("Whence", "Optional", "(Optionally)", "(Optional for some)", "[Optional]", "(See it)")
  expect shape("1. {lead} close _a_ and return.") == "prose_a_ leave"
}

// Asserts.

test "an Assert only uses its variables, whatever it says and wherever it stands" {
  context = each(
    contexts + [
      "1. $; return _x_.",
      "1. $; otherwise, break.",
      "1. If _c_, $; else, break.",
      "1. If _c_, then $. Return.",
      "1. If _c_, wait.\n1. Else, $.",
      "1. For each _k_ of _c_, $.",
      "1. For each _k_ of _c_ $.",
      "1. For each attempt, $.",
      "1. Let _z_ be 1, and $.",
      "1. Let _z_ be 1 if _c_, and $.",
      "1. Log _c_ and $. NOTE: Wait; return.",
    ]
  )
  said = each(
    "we close _a_ and return _b_",
    "we log _a_, then throw _b_",
    "we wait and let _a_ be _b_",
    "let _a_ be _b_",
    "if _a_, go to step [#a] with _b_",
    "we log _a_, otherwise return _b_",
    "for each _a_ of _b_, do break",
    "it's _a_ (or; not), e.g. \"1; 2\", or the max. size, and return _b_",
    "it's _a_, or _b_ otherwise",
  )
  (word, plain_word) = each(("Assert", "Check"), ("assert", "check"), ("ASSERT", "CHECK"))
  (found, plain) = ("{word}: {said}", "{plain_word}: _a_ is _b_")
  expect shape(context.replace("$", found)) == shape(context.replace("$", plain))
}

test "an Assert leaves the rest of its step as it was" {
  expect shape("1. Assert: _a_ is 0; close it and return.") == "prose_a_ prose leave"
  expect shape("1. Assert: _a_ is 0. Close it and return.") == "prose_a_ prose leave"
  expect shape("1. Assert: _a_ is 0 NOTE: or not; return.") == "prose_a_"
  expect shape("1. Log {each("\"Assert: a\"", "(Assert: a)", "an assert")} and return.")
    == "prose leave"
  expect shape("1. If _c_, let _x_ be 1. Assert: _x_ is 1 if _a_; otherwise it's 2.")
    == "branch_c_ >let:_x_ prose_x__a_ maybe >prose"
}

test "an Assert that speaks of returning doesn't return" {
  expect warnings_about("1. Assert: The steps above close _p_ and return normally.\n1. Wait.") == []
}

test "an Assert's variables, calls and references are checked" {
  expect warnings_about(
    "1. If _p_, let _x_ be 1.\n1. Assert: We log @F() and let _x_ be _y_, as in [#a]."
  )
    == [
      "2: F takes 1 argument, but is given 0",
      "2: no step has the label in [#a]",
      "2: _x_ isn't defined on every path that leads here",
      "2: _y_ is never defined",
    ]
}
