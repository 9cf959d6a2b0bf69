fn steps_of(wording: Str) -> List<Step> { document.parse("# @F()\n1. {wording}")[1].steps }

test "a Set is read as a Let, and keeps the author's text" {
  wording = "SET _f_, _g_ and _h_ to _f_()."
  steps = as_lets(steps_of(wording)) else panic("_f_ is set and called")
  expect steps[0].wording.map(token => token.text).join("") == wording
  expect steps[0].wording.map(token => Text(token.reading())).join("")
    == "let _f_, _g_ and _h_ be _f_()."
}

test "only a plain list of names is set" {
  target = each("_f_(_k_)", "_f_.[[Name]]", "(_f_, _g_)", "_f_ → _g_")
  expect as_lets(steps_of("Set {target} to _f_().")) is none
}
