// Jumbles headings, fences, steps, marks and markup into whole documents. Unless one is refused,
// the command has to check it without crashing, lose none of its words, and let none of it be
// markup.
import random
import ./checks
import ./document
import ./links { Links }
import ./plain_text
import ./web_page

const line_starts: List<Text> = [
  "1. ",
  "1. ",
  "1. ",
  "1. \{#a} ",
  "  a. ",
  "  a. ",
  "    iv. \{#b}",
  "1.",
  "  0. ",
  "1) ",
  "  A. ",
  "aa. ",
  "",
  "",
  "  ",
  "\t",
  "* ",
  "| ",
  "# @F(_x_) ",
  "## \u{a0}@G([_x_], ..._y_)",
  "####### ",
  "```",
  "\u{feff}",
]

const fragments: List<Text> = [
  "<script>",
  "</title>",
  "</code></pre>",
  "<!--",
  "<a href=x>",
  "\" onclick=\"",
  "'",
  "&",
  "&lt;",
  "&#60;",
  "\"",
  "`",
  "``",
  "‘",
  "’",
  "“",
  "”",
  "(",
  ")",
  "[",
  "]",
  ",",
  ".",
  ";",
  ":",
  "_x_",
  "_y_",
  "_y",
  "_",
  "@F",
  "@F(",
  "@G(",
  "@H",
  "@",
  "[#a]",
  "[@F#b]",
  "[#",
  "[@F#",
  "\{#",
  "\{#a}",
  "If ",
  "Else ",
  "Let _y_ be ",
  " and return ",
  "For each _y_ of ",
  "Repeat,",
  "Go to step [#a]",
  "Break",
  " ",
  "\r",
  "\u{a0}",
  "\u{2028}",
  "\u{0}",
  "é",
  "😀",
]

// Returns a document, and how many numbered words it has. Each of those is written as " word w7 ".
fn jumble(seed: u64) -> (Text, Int) {
  var rng = random.new(seed), source = "# @F(_x_)\n1. ", word_count = 0
  for _ in 0..8 {
    for _ in 0..rng.below(7) {
      if rng.below(4) > 0 {
        source.add(fragments[rng.below(fragments.size)])
      } else {
        source.add(" word w{word_count} ")
        word_count += 1
      }
    }

    source.add(["\n", "\n", "\r\n", "\n\n"][rng.below(4)])
    source.add(line_starts[rng.below(line_starts.size)])
  }

  (source, word_count)
}

fn numbered_words(text: Str) -> List<Int> {
  text.split_text("word w")[1..].filter_map(rest => rest[..rest.skip(0, digits)].to_int())
}

const digits = ascii_set("0123456789")

// Every tag that the page's body may have, without the numbers in it.
const own_tags: List<Text> = [
  "h",
  "p",
  "p class=\"usage\"",
  "pre",
  "code",
  "var",
  "br",
  "span",
  "span class=\"broken\"",
  "span id=\"algorithm-\"",
  "a href=\"#algorithm-\"",
  "a href=\"#algorithm--step-\"",
  "a class=\"marker\" href=\"#algorithm--step-\"",
  "div class=\"step\" id=\"algorithm--step-\" style=\"--depth: \"",
  "/h",
  "/p",
  "/pre",
  "/code",
  "/var",
  "/span",
  "/a",
  "/div",
  "/html",
]

const step_number = ascii_set_where(c => c is '0'..='9' | 'a'..='z' | '.')

fn without_numbers(tag: Str) -> Text {
  (before, after) = tag.cut_text("-step-")
  plain = if after is some(rest) {
    "{before}-step-{rest[rest.skip(0, step_number)..]}"
  } else {
    Text(tag)
  }

  plain.split_in(digits).join("")
}

// Returns the body.
fn expect_only_own_markup(page: Str) -> Str {
  [_, after_head] = page.split_text("<title>") else panic("the page has one title")
  (title, rest) = after_head.cut('<')
  expect rest?.starts_with("/title>\n<style>") == true and not title.has('>')

  body = page.cut_text("</style>").1 else panic("the page has a style")
  for piece in body.split('<').list()[1..] {
    (tag, text) = piece.cut('>')
    expect own_tags.has(without_numbers(tag)) and text?.has('>') == false
  }

  body
}

// Returns false if the document was refused.
fn check_jumble(seed: u64) -> Bool {
  (source, word_count) = jumble(seed)
  sections = document.parse(source) catch _ { return false }
  links = Links(sections)
  for warning in checks.run(links) {
    expect 1 <= warning.line <= source.lines().size
    expect warning.text(links).starts_with("{warning.line}: ")
  }

  words = List.filled_by(word_count, word => word)
  expect numbered_words(plain_text.render(links)) == words
  page = web_page.render(links)
  expect numbered_words(expect_only_own_markup(page)) == words
  true
}

test "a jumbled document keeps its words, and adds no markup" {
  batch = each(0..100)
  accepted = List.filled_by(100, seed => u64(batch * 100 + seed)).count(seed => check_jumble(seed))
  expect accepted >= 25
}

test "the same holds for other seeds" (seed: u64) { _ = check_jumble(seed) }

test "any text adds no markup, wherever it stands" (text: Text) {
  source =
    "# T {text}\n\nP {text}\n# @F() {text}\n1. S {text} `{text}` \"{text}\"\n\n```\n{text}\n```"
  sections = document.parse(source) catch _ { return }
  _ = expect_only_own_markup(web_page.render(Links(sections)))
}
