import ./helpers { shape, terms_of, warnings_about }

// Writes a header as its outer uses, its names and its inner uses.
fn loop_of(wording: Str) -> Text {
  parts = parse(terms_of(wording))
  outer = parts.outer_uses.map(token => token.text).join(" ")
  inner = parts.inner_uses.map(token => token.text).join(" ")
  "{outer} | {parts.names.join(" ")} | {inner}".trim()
}

expect loop_of("For each element _x_ of @F(_list_), do") == "_list_ | _x_ |"
expect loop_of("For each _k_ → _v_ in _map_ whose _v_ is 0") == "_map_ | _k_ _v_ | _v_"
expect loop_of("For each integer _i_ such that _i_ < _n_") == "| _i_ | _i_ _n_"
expect loop_of("For each element of _list_") == "_list_ |  |"
expect loop_of("For each line after _start_") == "_start_ |  |"
expect loop_of("For each item (see _kind_) of _list_") == "_kind_ _list_ |  |"

expect shape("1. For each own, open _k_ of _a_, do return _k_.")
  == "counted_loop_a_ >let:_k_ >prose >leave_k_"

test "a For each defines the names in its header, whatever prose its body has" {
  (header, names) = each(
    ("attempt", ""),
    ("line after _a_", ""),
    ("element of _a_", ""),
    ("_k_ of _a_", "_k_"),
    ("_k_, _v_ in _a_", "_k__v_"),
    ("element, _k_, of _a_", "_k_"),
    ("own, enumerable key _k_ of _a_, do", "_k_"),
  )
  body = "copy _x_{each("", " and _y_")} {each("of", "in", "from", "between", "such")} _b_"
  joined = each("", " and return")
  found = shape("1. For each {header}{each(",", ":", " do", " then")} {body}{joined}.")
  expect found.split(' ').filter(part => part.contains("let:")) == [">let:{names}"]
  expect found.contains("_x_") and found.ends_with(">leave") == not joined.is_empty()
}

test "a loop's variable is defined in the prose that follows its header" {
  expect warnings_about("1. For each _x_ of _p_{each(",", ":", " do")} log _x_.") == []
}

test "a For each doesn't define a variable in its body" {
  expect warnings_about("1. For each attempt, store _typo_ in _p_.")
    == ["1: _typo_ is never defined"]
}
