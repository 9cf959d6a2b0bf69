// Tries lines that could be taken either for steps or for wording.
import ./checks
import ./document
import ./links { Links }
import ./plain_text
import ./web_page

const message = "this line looks like a step, but is read as wording"

data Reading { step_count: Int, warnings: List<Text>, text: Text, page: Text }

// `body` begins on line 2.
fn reading_of(body: Str) -> Reading {
  sections = document.parse("# @F(_p_)\n{body}")
  links = Links(sections)
  Reading {
    step_count: sections.sum(section => section.steps.size),
    warnings: checks.run(links).map(warning => warning.text(links)),
    text: plain_text.render(links),
    page: web_page.render(links),
  }
}

test "wrapping a step before a number loses no word, and leaves no variable unchecked" {
  (above, indent, step, line) =
    each(("", "", "1", 3), ("1. Wait.\n   1. Wait.\n", "", "2", 5), ("1. Wait.\n", "\t", "1.a", 4))
  first = each("Let _x_ be", "Add _p_ +", "Log (it)", "Undo", "Log `a.`", "Log \"do\"")
  number = each("0", "2", "10", "11", "b", "x", "ii", "iv")
  wrapped = "{first}\n{indent}{each(" ", "      ", "\t", "\u{a0}")}{number}. Then log _typo_."
  found = reading_of("{above}{indent}1. {wrapped}\n1. Return.")
  whole = reading_of("{above}{indent}1. {first} {number}. Then log _typo_.\n1. Return.")
  expect found.text.words().list() == whole.text.words().list()
  expect found.page.words().list() == whole.page.words().list()
  expect found.warnings
    == ["{line}: F, step {step}: {message}", "{line}: F, step {step}: _typo_ is never defined"]
}

test "a substep is wording just if its number can't be first, under an unfinished line" {
  (ending, is_finished) = each(
    (".", true),
    (":", true),
    (",", true),
    (" then", true),
    (", do \u{a0}", true),
    (" ELSE", true),
    ("\n   Otherwise", true),
    ("\n", true),
    ("\n\u{a0}", true),
    ("", false),
    (";", false),
    (" to undo", false),
    (" to strengthen", false),
    (" then add", false),
    (" (then)", false),
    (".\n   Add", false),
    (".\n\n   Add", false),
  )
  (number, can_be_first) =
    each(("1", true), ("a", true), ("i", true), ("0", false), ("b", false), ("ii", false))
  is_step = is_finished or can_be_first
  found = reading_of("1. Wait{ending}\n   {number}. Log it.")
  expect found.step_count == if is_step { 2 } else { 1 }
  expect found.text.ends_with("\n   {if is_step { "a" } else { number }}. Log it.\n")
  expect found.warnings.filter(text => text.ends_with(message))
    == if is_step { [] } else { ["{3 + ending.count("\n")}: F, step 1: {message}"] }
}

test "any number may begin a step that isn't a first substep" {
  (above, indent, count) = each(
    ("Steps", "", 1),
    ("Steps", "   ", 1),
    ("1. Wait", "", 2),
    ("1. Wait\n   1. Wait", "   ", 3),
    ("1. Wait\n   1. Wait", "", 3),
    ("1. Wait\n# @G()", "   ", 2),
  )
  found = reading_of("{above}\n{indent}{each("0", "7", "c", "iv")}. Log it.")
  expect found.step_count == count and found.warnings == []
}

test "each wrapped number is warned about, and a real substep may follow" {
  found = reading_of("1. Add\n   2. Add\n   3. Add `a\n   4. b`.\n   5. Log it.")
  expect found.text.ends_with("1. Add\n   2. Add\n   3. Add `a\n   4. b`.\n   a. Log it.\n")
  expect found.warnings == [3, 4, 5].map(line => "{line}: F, step 1: {message}")
}

test "a wrapped number keeps its place after a paragraph or a fence" {
  between = each("\nThe default is", "```\ncode\n```")
  found = reading_of("1. Wait.\n{between}\n   0. Then log it.")
  expect found.step_count == 1 and found.text.ends_with("\n   0. Then log it.\n")
  expect found.warnings == ["{4 + between.count("\n")}: F: {message}"]
}

const other_numbers: List<Text> = ["1)", "42)", "a)", "B)", "β)", "A.", "É.", "1.1.", "10.2.33."]

// The lines that are said to look like steps.
fn lines_warned_of(body: Str) -> List<Int> {
  reading_of(body).warnings
    .filter(text => text.ends_with(message))
    .filter_map(text => text.cut(':').0.to_int())
}

test "a line that's numbered another way is warned about, printed and checked wherever it is" {
  (above, place) = each(
    ("", "F"),
    ("A paragraph.\n", "F"),
    ("1. Wait.\n\n", "F"),
    ("1. Wait.\n```\n(\n```\n  ", "F"),
    ("1. Wait.\n", "F, step 1"),
    ("1. Wait.\n\n\t", "F, step 1"),
    ("1. Wait.\n1. \{#a}\n   ", "F, step 2"),
    ("1. Wait.\n   1. Log `a\n      b` and (c).\n      ", "F, step 1.a"),
  )
  start = "{each(other_numbers)}{each(" ", "\t", "\u{a0}")}Log"
  found = reading_of("{above}{start} _typo_.")
  lead = "{2 + above.count("\n")}: {place}"
  expect found.warnings == ["{lead}: {message}", "{lead}: _typo_ is never defined"]
  expect found.text.ends_with("{start} _typo_.\n")
  expect found.page.contains("{start} <var>typo</var>.")
}

test "such a line is left alone in a fence, in backticks and outside an algorithm" {
  around = each(
    "1. Wait.\n```\n$\n```",
    "1. Log `a\n$` and wait.",
    "1. Log ``a `\n\n  $\n  b``.",
    "1. Wait.\n\nSee `a\n$`.",
    "1. Wait.\n# Notes\n$",
    "1. $",
  )
  expect lines_warned_of(around.replace("$", "{each(other_numbers + ["aa."])} Log it.")) == []
}

test "a line that only begins a little like a step is left alone" {
  line = each(
    "1)",
    "A. ",
    "1.1.",
    "aa.",
    "1)x y",
    "A.b c",
    "1.1 times",
    "1.1.x y",
    "1..1. y",
    ".1. y",
    "ab) y",
    "1a) y",
    ") y",
    ". y",
    "(a) y",
    "+) y",
    "AB. y",
    "Mr. y",
    "abc. y",
    "e.g. y",
    "U.S. y",
    "_p_. y",
  )
  expect lines_warned_of("{each("", "1. Wait\n", "1. Wait\n   ")}{line}") == []
}

test "a parenthesis that closes a bracket doesn't number its line" {
  (above, lines) = each(
    ("Log max(_p_,", [4]),
    ("Log [0,", [4]),
    ("Log max(min(_p_, (1),", []),
    ("Log max(_p_)", [3, 4]),
    ("Log it) and max(_p_,", [4]),
    ("Log \"(\", `(` and “(”,", [3, 4]),
    ("Log max(_p_,\n1. Log", [4, 5]),
    ("Log \"max(_p_,", [4]),
    ("Log max(\"_p_,", [3, 4]),
  )
  number = each("0", "42", "n")
  closing = if above.count("\"") == 1 { "\"" } else { "" }
  below = "   {number}) + 1,\n   {number}) + 2{closing}."
  expect lines_warned_of("{each("", "1. ")}{above}\n{below}") == lines
}

test "two small letters number a line just if it lines up with the step above or one it's in" {
  steps = "1. Wait.\n    1. Wait.\n1. Wait.\n  1. Wait.\n     1. Wait.\n{each("", "\n")}"
  width = each(0..=8)
  expect lines_warned_of("{steps}{" ".repeat(width)}{each("aa", "it", "αβ")}. Log it.")
    == if width is 0 | 2 | 5 { [2 + steps.count("\n")] } else { [] }
  expect lines_warned_of("1. Wait.\n# @G()\nWe log\nit. That's all.") == []
}
