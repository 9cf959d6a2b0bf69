import ./helpers { shape, warnings_about, whole_sentences }

test "an Else leads to the same stock phrase, however it's set off" {
  before = each("If _c_, wait.\n1. ", "If _c_, wait; ", "Let _z_ be 1 if _c_; ", "Wait if _c_. ")
  lead = each("", ":", ", do:", " (it's odd)", " (it's odd),", ", (odd; rare):", " (_r_ is odd),")
  body = each(whole_sentences.filter(text => not text.starts_with("Log"))).replace("$", "")
  found = shape("1. {before}Otherwise{lead} {body}.")
  expect found.replace("_r_", "") == shape("1. {before}Otherwise, {body}.")
  expect found.contains("_r_") == lead.contains("_r_")
}

test "a stock phrase counts after an Else and a colon or a remark" {
  expect warnings_about("1. If _p_, let _x_ be 1.\n1. Otherwise: let _x_ be 2.\n1. Return _x_.")
    == []
  expect warnings_about("1. If _p_, return 1.\n1. Otherwise (it's odd), return 2.\n1. Wait.")
    == ["3: this step can never be reached"]
}
