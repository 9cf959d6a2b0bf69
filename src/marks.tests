import ./helpers { warnings_about }

fn found(source: Str, kind: Kind) -> Text {
  tokenize(source, 1).filter(token => token.kind == kind).map(token => token.text).join(" ")
}

expect found("Let _x_ be _my_list_[_i2_] + _δ_.", :variable) == "_x_ _my_list_ _i2_ _δ_"
expect found("the _n_th item", :variable) == "_n_"
expect found("__proto__, snake_case_name, _ and `_x_`", :variable) == ""
expect found("the text \"_x_\"", :variable) == "_x_"

expect found("@F(@Number::add(1)), then @Array.from.", :operation) == "@F @Number::add @Array.from"
expect found("ann@example.org, @@iterator, @ and @1", :operation) == ""

expect found("steps [#try-again], [@F#a] and _x_.[[Slot]]", :reference) == "[#try-again] [@F#a]"
expect found("_x and [#two words]", :malformed) == "_x [#"

expect found("\"(a, b)\", c", :symbol) == "\" ,"
expect found("say \"if\" to \"ann@example.org\"", :word) == "say to"
expect found("\"ann@example.org\"", :operation) == ""
expect found("5\" wide, `", :symbol) == "\" , `"

expect tokenize("[@F#a]", 1)[0].reference_parts() == ("F", "a")
expect tokenize("[#a]", 1)[0].reference_parts() == (none, "a")
expect tokenize("a\n\nb", 7).map(token => token.line) == [7, 7, 9]

test "any text is split into tokens that aren't empty" (source: Text) {
  tokens = tokenize(source, 1)
  expect tokens.all(token => not token.text.is_empty())
  expect tokens.map(token => token.text).join("") == source
}

const neighbors = " \n\t\u{a0}!\"#$%&'()*+,-./:;<=>?@[\\]^\{|}~«»“”‘’–—…×≤→"

test "a variable is found between any two punctuation marks" {
  before = each(neighbors.char_list())
  for after in neighbors.chars { expect found("a {before}_x_{after} b", :variable) == "_x_" }
}

test "code runs from its backticks to as many again, and no further" {
  fence = "`".repeat(each(1..=4))
  inside = each("_y_", " @G( [#a] \" ", " {fence[1..]} _y_ ")
  span = "{fence}{inside}{fence}"
  source = "_a_ {span} _b_ {span} _c_ {each("", "`", "``")}"
  expect found(source, :code) == "{span} {span}"
  expect found(source, :variable) == "_a_ _b_ _c_"
}

test "every kind of mark is malformed if its end is lost, and is printed as it was typed" {
  mark = each("_x_", "[#a]", "[@F#a]", "[@Number::add#try-again]", "\{#a}")
  source = "{mark[..mark.size - 1]}{each("", ".", ")", " b]", " b}", ".b]")} Return."
  tokens = tokenize(source, 1)
  expect tokens[0].kind == :malformed
  expect tokens.map(token => Text(token.shown())).join("") == source
}

test "an apostrophe hides no stock phrase, and a quote hides all of them" {
  owner = each("_p_'s", "*this*'s", "@F(_p_)'s", "`a`'s", "\"a\"'s", "the users'", "it’s", "5\"")
  expect warnings_about("1. Log {owner} size and return the callers' 6\" list.\n1. Wait.")
    == ["2: this step can never be reached"]
  quoted = each("'close and return'", "‘it’s shut; return’")
  expect warnings_about("1. Log {owner} {quoted}.\n1. Wait.") == []
}

test "double backticks hide just what's between them" {
  expect warnings_about("1. Log ``_y_`` and `` ` `` with _typo_ and `z`.")
    == ["1: _typo_ is never defined"]
}
