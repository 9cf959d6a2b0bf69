import ./helpers { keys, terms_of }

fn may_not_happen(wording: Str) -> Bool {
  terms = terms_of(wording)
  (action, _) = actions.parse(terms) else panic("not an action")
  is_conditional(action, terms)
}

expect may_not_happen("Throw an error unless _x_ is 0.")
expect may_not_happen("Return 0 if any *true* value is left.")
expect may_not_happen("Return 0 if any (nonzero) value is left.")
expect may_not_happen("Return 1 or 2 if _x_ is 0.")
expect may_not_happen("Go to step [#a], or wait if _x_ is 0.")
expect not may_not_happen("Return 1 if _x_ is 0, and 2 otherwise.")
expect not may_not_happen("Return \"if\" (if you like).")
expect not may_not_happen("Return the last — if any — of _x_.")
expect not may_not_happen("Break if any.")

test "an \"otherwise\" in a condition counts only as the very last word" {
  expect not may_not_happen("Throw an error unless told otherwise.")
  expect may_not_happen("Throw an error unless told otherwise (see below).")
  expect not may_not_happen("Throw _a_ unless told to, and _b_ otherwise (see below).")
}

// In these examples, each condition stands between < and >.
fn is_found_in(example: Str) -> Bool {
  wording = marks.tokenize(example.replace("<", "").replace(">", ""), 1)
  [phrase] = phrases.split(wording) else panic("an example is one phrase")
  var found = List<Text>(), rest = phrase.terms[..]
  while not rest.is_empty() {
    next = after_clause(rest)
    found += find(rest[..rest.size - next.size], next)
      .map(condition => without_last_comma(rest[condition.start..condition.end]))
    rest = next
  }

  found
    == example.split('<').list()[1..].map(piece => without_last_comma(terms_of(piece.cut('>').0)))
}

fn without_last_comma(terms: [Term]) -> Text { keys(terms).trim_suffix(" ,") }

test "a leading condition ends where its body begins" {
  condition = each(
    "If _a_ is 0",
    "Unless _a_ is 0, 1, or 2",
    "When _a_ is red, green, or blue and _b_ is 1,000",
    "If _a_ is 0, the list is open, and there is a _b_",
    "If the first of _a_, if any, is 0",
    "If _a_ is 0, or if _b_ and _c_ do not match",
    "While @F(_a_, then) is \"a, do\" and return is allowed",
    "Repeat, until _a_ is 0",
    "For each _k_, _v_ in _a_",
  )
  body = each(
    "",
    ",",
    ", then",
    ", do",
    ":",
    " then log _a_",
    ", return _a_",
    ", then return _a_",
    ", log _a_",
    ", the result is _a_",
    ", log _a_ as follows:",
    ", log _a_, and close _a_",
    ", log _a_ and return",
    ", log _a_, close _a_, and return",
    ", log _a_, and close _a_, then return",
    ", log _a_, <if it's open>",
    ", log _a_, and <if it's open>, return",
    ", <if _b_>, return",
    ", <while _b_>, wait",
  )
  expect is_found_in("<{condition}>{body}")
}

test "a header that leads straight to substeps or an action is all condition" {
  expect is_found_in("<If _a_, taken as a list, holds _b_>{each(",", ", then", ", return")}")
}

test "a later condition ends at an instruction or at another value" {
  example = each(
    "Return 0 <if _a_ is 0, 1, or 2>",
    "Throw <unless _a_ is 0, _b_ is 1, and _c_ is 2>, and let _x_ be 1",
    "Log _a_ <if it's open>, and close it <unless it's shared>",
    "Finally, <if _a_ is 0>, log _a_",
    "Let _x_ be 1 <if _a_>, and _b_ otherwise",
    "Let _x_ be 1 <if _a_>, or else _b_",
    "Let _x_ be 1 <if _a_>, _b_ <if _c_>, otherwise _d_",
    "Let _x_ be 1 <if _a_>; otherwise _b_",
    "Let _x_ be 1, and <if _a_>, log _x_",
    "Let _x_ be the last, if any, as if by a getter (if it has one)",
  )
  expect is_found_in(example)
}
