fn page_of(source: Str) -> Text { render(Links(document.parse(source))) }

// The values that follow each `opening`, up to their closing quote.
fn values(page: Str, opening: Str) -> List<Text> {
  page.split_text(opening)[1..].map(rest => Text(rest.cut('"').0))
}

const sample = """
  # @F(_x_)
  See step [@Number::δ#a].
  1. If _x_, then
     1. \{#a} Return @Number::δ(`_y_`), as step [#a] and @Gone say:
        * first
        * second,
          wrapped
  ####### @Number::δ(_x_)
  1. \{#a} Return [#gone].
  ```text
  a < b
  ```
  # @F()
  """

test "marks become links, and the rest is kept" {
  expected = each(
    "<title>F(_x_)</title>",
    "<h1><span id=\"algorithm-1\">§1 F(<var>x</var>)</span></h1>",
    "<p>See step <a href=\"#algorithm-2-step-1\">1</a>.</p>",
    "id=\"algorithm-1-step-1.a\" style=\"--depth: 1\"",
    "Return <a href=\"#algorithm-2\">Number::δ</a>(<code>_y_</code>), ",
    "as step <a href=\"#algorithm-1-step-1.a\">1.a</a> and <span class=\"broken\">Gone</span> say",
    "<br>\n* first<br>\n* second,\nwrapped",
    "Return <span class=\"broken\">[#gone]</span>.",
    "<pre><code>a &lt; b</code></pre>",
    "Uses: <a href=\"#algorithm-2\">§2 Number::δ</a>",
    "Used by: <a href=\"#algorithm-1-step-1.a\">§1 F step 1.a</a>",
  )
  expect page_of(sample).contains(expected)
}

test "every link leads to exactly one place" {
  page = page_of(sample)
  ids = values(page, " id=\"")
  expect Set.of(ids).size == ids.size == 6
  expect values(page, " href=\"#").all(target => ids.has(target))
}

test "a document can't add markup" {
  tag = "</title><script>"
  page = page_of("# {tag}\n{tag}\n# @F() {tag}\n1. {tag} `{tag}` \"{tag}\"\n```\n{tag}\n```")
  expect not page.contains("<script") and page.count("&lt;script&gt;") == 8
}

test "a reference in the title prints its number" {
  page = page_of("# Changes to step [@F#a]\n# @F()\n1. Wait.\n1. \{#a} Return.")
  expect page.contains("<title>Changes to step 2</title>")
  expect page_of("No headings.").contains("<title>Algorithms</title>")
}

test "words beside a fence are kept" {
  (source, code) = each(
    ("```js\n```", ""),
    ("``` see below\na\n```", "see below\na"),
    ("```\na\n  ```` and so on", "a\nand so on"),
    ("```\n``` done", "done"),
    ("\u{a0}```js\n1. a\n\u{a0}```", "1. a"),
  )
  expect page_of(source).contains("<pre><code>{code}</code></pre>")
}

test "a no-break space before an algorithm's name doesn't repeat the name" {
  expect page_of("# \u{a0}@F()").contains("<span id=\"algorithm-1\">§1 F()</span>")
}

test "text that looks like an escape is escaped again" {
  expect page_of("&lt; `&amp;` <").contains("<p>&amp;lt; <code>&amp;amp;</code> &lt;</p>")
}

test "a heading keeps its level, up to the sixth" {
  level = each(1..=7)
  expect page_of("{"#".repeat(level)} A").contains("<h{min(level, 6)}>A</h{min(level, 6)}>")
}

expect page_of("A ``a`b`` and ``").contains("<p>A <code>a`b</code> and ``</p>")

test "the line under a table's header keeps its own row" {
  expect page_of("| a | b |\n|-|-|\n| 1 | 2 |").contains("| a | b |<br>\n|-|-|<br>\n| 1 | 2 |")
}

const rows: List<Text> = ["| a | b |", "|a|b|", "|:-:|--|", "  |`a`| b |  ", "||", "| a | b"]

test "each row of a table has a line, and a sentence is left to wrap" {
  page = page_of("{each("", "# @F()\n1. ")}See:\n{each(rows)}\n{each(rows)}")
  expect page.count("<br>\n|") == 2
  expect not page_of("Parse the\n|Expression| of it,\nand the\n|Statement|.").contains("<br>")
}
