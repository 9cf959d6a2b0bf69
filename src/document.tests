fn steps_of(source: Str) -> List<Text> {
  parse(source).flat_map(section => section.steps).map(step => {
    "{numbering.full_text(step.number)} {step.wording.map(token => token.text).join("")}"
  })
}

test "steps are numbered by their nesting, whatever was typed" {
  source = """
    # @F()
    7. A:
       c. B
       1. C.
          iv. D

    A paragraph doesn't restart the count.

    7. E
    # @G()
      1. F
    """
  expect steps_of(source) == ["1 A:", "1.a B", "1.b C.", "1.b.i D", "2 E", "1 F"]
  expect parse(source).map(section => section.number) == [0, 1, 2]
}

test "a step carries on over lines" {
  expect steps_of("# @F()\n1. A\n   b\nc\n\n   d\n\ne") == ["1 A\nb\nc\n\nd"]
  expect steps_of("# @F()\n1. A\n  1.5 times\n  e.g. b") == ["1 A\n1.5 times\ne.g. b"]
}

test "a label is taken off its step" {
  source = "# @F()\n1. \{#try-again} A"
  expect parse(source)[1].steps[0].label == "try-again"
  expect steps_of(source) == ["1 A"]
}

expect steps_of("\u{feff}# @F()\r\n1. A\r\n\t1. B\r\n") == ["1 A", "1.a B"]

expect parse("````\n# @F()\n```\n1. A\n````")[0].blocks
  == [:fenced("````\n# @F()\n```\n1. A\n````")]

test "a document whose structure is unclear is refused" {
  expect parse("# Title\n1. A") fails Unreadable { line: 2, problem: :outside_algorithm }
  expect parse("\n# @F(x)") fails Unreadable { line: 2, problem: :bad_parameters }
  expect parse("a\n```\nb") fails Unreadable { line: 2, problem: :unclosed_fence }

  steps = each("1. A\n    1. B\n  1. C", "1. A\n\t1. B\n  1. C", "  1. A\n  1. B\n1. C")
  expect parse("# @F()\n{steps}") fails Unreadable { line: 4, problem: :bad_indentation }
}

test "a number that ends a wrapped sentence isn't a step" {
  expect steps_of("# @F()\n1. Let _x_ be\n   0.\n1. Return.") == ["1 Let _x_ be\n0.", "2 Return."]
  expect steps_of("# @F()\nThe default is\n10.\n\n1. Return.") == ["1 Return."]
}

// The words of each block, with a step's number before them.
fn blocks_of(source: Str) -> List<Text> {
  section = parse("# @F()\n{source}")[1]
  section.blocks.map(block => {
    (lead, tokens) = match block {
      :step(at) => (numbering.full_text(section.steps[at].number), section.steps[at].wording)
      :paragraph(own) => ("", own)
      :fenced(_) => panic("the tests have no fence")
    }

    "{lead} {tokens.map(token => token.text).join("")}".words().list().join(" ")
  })
}

test "a sentence is the same wherever it's wrapped" {
  before = each("", "1. ", "1. Wait.\n   1. ", "1. Wait.\n\n")
  after = each("", "\n\nA paragraph.", "\n1. Return.", "\n\n1. Return.")
  words =
    "Otherwise, use (or log) 2 * _n_ + {each("0", "1", "42", "a", "x", "iv", "it")}.".words().list()
  cut = each(1..words.size)
  wrapped = "{words[..cut].join(" ")}\n{each("", "   ", "      ")}{words[cut..].join(" ")}"
  expect blocks_of("{before}{wrapped}{after}") == blocks_of("{before}{words.join(" ")}{after}")
}

test "a number alone is still a step after a finished sentence, or with something under it" {
  expect steps_of("# @F()\n1. A{each(".\n", ":\n", "\n\n")}1.\n1. B")[1..] == ["2 ", "3 B"]
  expect steps_of("# @F()\n1. A\n  1.\n    1. B") == ["1 A", "1.a ", "1.a.i B"]
  expect steps_of("# @F()\nA\n1.\n   B") == ["1 \nB"]
  expect steps_of("# @F()\n1.\n1.") == ["1 ", "2 "]
}

test "a no-break space doesn't hide a step" {
  expect steps_of("# @F()\n1. A\n1.\u{a0}B\n\u{a0}\u{a0}1. C") == ["1 A", "2 B", "2.a C"]
}

test "any kind of space lays out a document as a plain one does" {
  source = "#~@F()\n1.~\{#a}~A.\n~~a.~B\n\n~~~~c.\n~~~~d.~D\n~\n~~~~e\n1.~E"
  (spaced, plain) = (source.replace("~", each(spaces)), source.replace("~", " "))
  expect parse(spaced) == parse(plain)
  expect steps_of(plain) == ["1 A.", "1.a B", "1.a.i ", "1.a.ii D\n\ne", "2 E"]
}

const spaces: List<Text> = ["\t", "\u{a0}", "\u{2003}", "\u{202f}", "\u{3000}"]
