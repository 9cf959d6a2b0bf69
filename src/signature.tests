fn parsed(heading: Str) -> Signature? { parse(marks.tokenize(heading, 1)) }

fn counts(heading: Str) -> (Size, Size?) {
  signature = parsed(heading) else panic("the test gives a signature")
  (signature.arity.fewest, signature.arity.most)
}

expect parsed("@F ( _a_ [ , _b_ ] ) gives a Number") == Signature {
  name: "F",
  parameters: Set.of(["_a_", "_b_"]),
  arity: Arity { fewest: 1, most: 2 },
}

expect counts("@F()") == (0, 0)
expect counts("@F([_a_ [, _b_]])") == (0, 2)
expect counts("@F(_a_, [_b_], [_c_])") == (1, 3)
expect counts("@F(_a_, ..._b_)") == (1, none)
expect counts("@F(_a_ [, _b_], ..._c_)") == (1, none)

test "other headings aren't signatures" {
  expect parsed(each("", "Overview", "@F", "@F explained", "About @F(_x_)")) is none
}

test "parameters that can't be read are refused" {
  parameters = each(
    "_a_",
    "a)",
    "_a_ _b_)",
    "_a_,)",
    ", _a_)",
    "_a_, _a_)",
    "[_a_], _b_)",
    "[_a_)",
    "_a_])",
    "..._a_, _b_)",
    ".._a_)",
  )
  expect parsed("@F({parameters}") fails BadParameters {}
}
