// Jumbles stock phrases and punctuation into steps that nobody would write. Whatever the checker
// makes of them, it has to print them as they are, and to check the variables in them.
import random
import ./checks
import ./document
import ./links { Links }
import ./plain_text
import ./web_page

const fragments: List<Text> = [
  "If",
  "Else",
  "otherwise",
  "unless",
  "then",
  "Let",
  "be",
  "let _x_ be",
  "For each",
  "of",
  "such",
  "Repeat",
  "while",
  "Return",
  "break",
  "continue",
  "go to step",
  "[#a]",
  "NOTE:",
  "_x_",
  "_p_",
  "@F(",
  "(",
  ")",
  "[",
  ",",
  ",",
  ";",
  ".",
  ".",
  "\"",
  "é",
  "the _typo_ value",
  "the _typo_ value",
  "(the _typo_ value)",
  "as if",
  "if any",
  ", or",
  "let _x_ be 1 if",
  "; otherwise",
  "and",
  "and return",
  "until",
  "and if",
  "do",
  ", do",
  ":",
  "e.g.",
  "...",
  "'",
  "else (see _typo_)",
  "When",
  "Optionally",
  "(Optional)",
  "(Optional _typo_)",
  "Assert:",
  "return to the caller",
  "there is an _x_",
  "if there exists an _x_ such that",
  "the smallest _x_",
  "_x_ such that",
  "not",
  "closure with parameters (_x_)",
  "closure with no parameters that captures _p_",
  "following steps",
  "closure with parameters (_x_) that captures _p_ for the following steps",
  "let _x_ be a closure with no parameters that captures _x_ for the following steps",
  "_x_(",
  "_x_(1)",
  "But if",
  "only",
  "**If**",
  "\"done.\" If",
  "(see _typo_.) If",
  "2 otherwise",
  "return 1 when",
  "set _x_ to",
  "with parameters (_x_) that captures _p_ for the following steps",
  "Repeat the following steps:",
  "throw away",
]

fn check_jumble(seed: u64) {
  var rng = random.new(seed), source = "# @F(_p_)\n", wordings = List<Text>(), depth = 0
  for step in 0..8 {
    // Each step has its own typo, since one that a closure captures is defined in its substeps.
    wording = List
      .filled_by(rng.below(9), _ => fragments[rng.below(fragments.size)])
      .join(" ")
      .replace("_typo_", "_typo{step}_")
    source.add("{"  ".repeat(depth)}1. {if wording.is_empty() { "\{#empty}" } else { wording }}\n")
    wordings.push(wording)
    depth = rng.below(depth + 2)
  }

  sections = document.parse(source)
  links = Links(sections)
  warnings = checks.run(links)
  printed = plain_text.render(links).lines()
  for step, wording in wordings {
    expect printed[step + 2].cut('.').1?.trim() == wording.replace("@", "")
    is_reported = warnings.any(
      warning => warning.place.step == step and warning.finding == :never_defined("_typo{step}_")
    )
    expect is_reported == wording.contains("_typo")
  }

  expect web_page.render(links).count("<var>typo") == source.count("_typo")
}

test "jumbled wording is kept, and its variables are checked" {
  batch = each(0..100)
  for seed in 0..100 { check_jumble(u64(batch * 100 + seed)) }
}

test "the same holds for other seeds" (seed: u64) { check_jumble(seed) }
