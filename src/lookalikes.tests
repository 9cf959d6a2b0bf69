// Tries lines that could be taken either for steps or for wording.
import ./checks
import ./document
import ./links { Links }
import ./plain_text
import ./web_page

const message = "this line looks like a step, but is read as wording"

data Reading { step_count: Int, warnings: List<Text>, text: Text, page: Text }

// `body` begins on line 2.
fn reading_of(body: Str) -> Reading {
  sections = document.parse("# @F(_p_)\n{body}")
  links = Links(sections)
  Reading {
    step_count: sections.sum(section => section.steps.size),
    warnings: checks.run(links).map(warning => warning.text(links)),
    text: plain_text.render(links),
    page: web_page.render(links),
  }
}

test "wrapping a step before a number loses no word, and leaves no variable unchecked" {
  (above, indent, step, line) =
    each(("", "", "1", 3), ("1. Wait.\n   1. Wait.\n", "", "2", 5), ("1. Wait.\n", "\t", "1.a", 4))
  first = each("Let _x_ be", "Add _p_ +", "Log (it)", "Undo", "Log `a.`", "Log \"do\"")
  number = each("0", "2", "10", "11", "b", "x", "ii", "iv")
  wrapped = "{first}\n{indent}{each(" ", "      ", "\t", "\u{a0}")}{number}. Then log _typo_."
  found = reading_of("{above}{indent}1. {wrapped}\n1. Return.")
  whole = reading_of("{above}{indent}1. {first} {number}. Then log _typo_.\n1. Return.")
  expect found.text.words().list() == whole.text.words().list()
  expect found.page.words().list() == whole.page.words().list()
  expect found.warnings
    == ["{line}: F, step {step}: {message}", "{line}: F, step {step}: _typo_ is never defined"]
}

test "a substep is wording just if its number can't be first, under an unfinished line" {
  (ending, is_finished) = each(
    (".", true),
    (":", true),
    (",", true),
    (" then", true),
    (", do \u{a0}", true),
    (" ELSE", true),
    ("\n   Otherwise", true),
    ("\n", true),
    ("\n\u{a0}", true),
    ("", false),
    (";", false),
    (" to undo", false),
    (" to strengthen", false),
    (" then add", false),
    (" (then)", false),
    (".\n   Add", false),
    (".\n\n   Add", false),
  )
  (number, can_be_first) =
    each(("1", true), ("a", true), ("i", true), ("0", false), ("b", false), ("ii", false))
  is_step = is_finished or can_be_first
  found = reading_of("1. Wait{ending}\n   {number}. Log it.")
  expect found.step_count == if is_step { 2 } else { 1 }
  expect found.text.ends_with("\n   {if is_step { "a" } else { number }}. Log it.\n")
  expect found.warnings.filter(text => text.ends_with(message))
    == if is_step { [] } else { ["{3 + ending.count("\n")}: F, step 1: {message}"] }
}

test "any number may begin a step that isn't a first substep" {
  (above, indent, count) = each(
    ("Steps", "", 1),
    ("Steps", "   ", 1),
    ("1. Wait", "", 2),
    ("1. Wait\n   1. Wait", "   ", 3),
    ("1. Wait\n   1. Wait", "", 3),
    ("1. Wait\n# @G()", "   ", 2),
  )
  found = reading_of("{above}\n{indent}{each("0", "7", "c", "iv")}. Log it.")
  expect found.step_count == count and found.warnings == []
}

test "each wrapped number is warned about, and a real substep may follow" {
  found = reading_of("1. Add\n   2. Add\n   3. Add `a\n   4. b`.\n   5. Log it.")
  expect found.text.ends_with("1. Add\n   2. Add\n   3. Add `a\n   4. b`.\n   a. Log it.\n")
  expect found.warnings == [3, 4, 5].map(line => "{line}: F, step 1: {message}")
}

test "a wrapped number keeps its place after a paragraph or a fence" {
  between = each("\nThe default is", "```\ncode\n```")
  found = reading_of("1. Wait.\n{between}\n   0. Then log it.")
  expect found.step_count == 1 and found.text.ends_with("\n   0. Then log it.\n")
  expect found.warnings == ["{4 + between.count("\n")}: F: {message}"]
}
