// Compares the whole output with a model on random proposals, which are full of labels, references
// and calls. The model makes up each piece of wording along with what it should print.
import random
import ./checks
import ./document
import ./links { Links }
import ./plain_text
import ./web_page

type ModelStep { depth: Int, parts: List<Text>, label: Int? }
type Algorithm { name: Text, required: Int, optional: Int, has_rest: Bool, steps: List<ModelStep> }

// With so few names and labels, some are declared twice and some not at all.
const names: List<Text> = ["F", "G", "Number::add"]
const label_count = 4

const markers: List<Text> = [
  "1 2 3 4 5 6 7 8 9 10 11 12",
  "a b c d e f g h i j k l",
  "i ii iii iv v vi vii viii ix x xi xii",
]

// Each of these is a single argument.
const values: List<Text> = [
  "0",
  "the next one",
  "(1, 2)",
  "« 1, [2, 3] »",
  "[0, 1)",
  "\{ a: 1, b: 2 }",
  "\"a, (b\"",
  "“a, b”",
  "“)”",
  "`,)`",
  "a < b",
]

fn random_algorithm(edit rng: random.Rng) -> Algorithm {
  var steps = List<ModelStep>(), counters = [0; 13], depth = 0
  for _ in 0..rng.below(13) {
    counters[depth] += 1
    counters[depth + 1] = 0
    parts = List.filled_by(depth + 1, at => Text(markers[at % 3].words().list()[counters[at] - 1]))
    label: Int? = if rng.below(3) == 0 { rng.below(label_count) } else { none }
    steps.push(ModelStep { depth, parts, label })
    depth = max(depth + 1 - rng.below(3), 0)
  }

  name = names[rng.below(names.size)]
  Algorithm {
    name,
    required: rng.below(3),
    optional: rng.below(3),
    has_rest: rng.below(4) == 0,
    steps,
  }
}

fn Algorithm.parameters(self) -> Text {
  var list = List.filled_by(@required, at => "_r{at}_")
  list += List.filled_by(@optional, at => "[_o{at}_]")
  if @has_rest { list.push("..._rest_") }
  list.join(", ")
}

type Writer {
  rng: random.Rng,
  algorithms: List<Algorithm>,
  source: Text = "",
  printed: Text = "",
  line: Int = 1,
  wrong_calls: List<(Int, Text, Int)> = [],  // the line, the operation and the count
  unknown: List<(Int, Text)> = [],           // the line, and the operation or the reference
  step_links: List<Text> = [],
}

fn Writer.add(edit self, source: Str, printed: Str) {
  @source.add(source)
  @printed.add(printed)
  @line += source.count("\n")
}

fn Writer.keep(edit self, text: Str) { @add(text, text) }

fn Writer.declaration(self, name: Str) -> Int? { @algorithms.find_where(each => each.name == name) }

fn Writer.reference(edit self, own: Int) {
  label = @rng.below(label_count)
  name = names[@rng.below(names.size)]
  is_local = @rng.below(2) == 0
  written = if is_local { "[#s{label}]" } else { "[@{name}#s{label}]" }
  owner: Int? = if is_local { own } else { @declaration(name) }
  if owner is some(at)
      and @algorithms[at].steps.first_where(each => each.label == label) is some(step) {
    number = step.parts.join(".")
    @step_links.push("<a href=\"#algorithm-{at + 1}-step-{number}\">{number}</a>")
    @add(written, number)
  } else {
    @unknown.push((@line, written))
    @keep(written)
  }
}

fn Writer.call(edit self, own: Int, nesting: Int) {
  name = names[@rng.below(names.size)]
  given = @rng.below(5)
  if @declaration(name) is some(at) {
    callee = @algorithms[at]
    if given < callee.required
        or (given > callee.required + callee.optional and not callee.has_rest) {
      @wrong_calls.push((@line, name, given))
    }
  } else {
    @unknown.push((@line, name))
  }

  @add("@{name}(", "{name}(")
  for argument in 0..given {
    if argument > 0 { @keep([",", ", ", " , "][@rng.below(3)]) }
    @value(own, nesting + 1)
  }

  @keep(")")
}

fn Writer.value(edit self, own: Int, nesting: Int) {
  match @rng.below(3) {
    0 if nesting < 3 => @call(own, nesting)
    1 => @reference(own)
    else => @keep(values[@rng.below(values.size)])
  }
}

fn Writer.sentence(edit self, own: Int) {
  @keep("Consider ")
  @value(own, 0)
  @keep(if @rng.below(2) == 0 { ".\n" } else { "\n" })
}

fn Writer.algorithm(edit self, own: Int) {
  algorithm = copy @algorithms[own]
  @add("# @", "# §{own + 1} ")
  @keep("{algorithm.name}({algorithm.parameters()}) ")
  @sentence(own)
  @sentence(own)
  for step in algorithm.steps {
    label = if step.label is some(number) { "\{#s{number}} " } else { "" }

    // Any other number would carry on an unfinished line.
    is_first_substep = step.depth > 0 and step.parts[step.depth] is "1" | "a" | "i"
    typed = if is_first_substep and not @source.ends_with(".\n") { 1 } else { @rng.below(20) }
    @add(
      "{" ".repeat(step.depth)}{typed}. {label}",
      "{"   ".repeat(step.depth)}{step.parts[step.depth]}. ",
    )
    @sentence(own)
  }
}

fn compare(seed: u64) {
  var rng = random.new(seed), algorithms = List<Algorithm>()
  for _ in 0..=rng.below(4) { algorithms.push(random_algorithm(edit rng)) }
  var model = Writer { rng, algorithms }
  for own in 0..model.algorithms.size { model.algorithm(own) }

  sections = document.parse(model.source)
  links = Links(sections)
  printed = plain_text.render(links)
  expect printed.lines().filter(line => not line.is_empty() and not line.starts_with("Use"))
    == model.printed.lines()

  var wrong_calls = List<(Int, Text, Int)>(), unknown = List<(Int, Text)>()
  for warning in checks.run(links) {
    match warning.finding {
      :wrong_argument_count(callee, given) =>
        wrong_calls.push((warning.line, links.signature(callee).name, given))
      :unknown_label(text) | :unknown_operation(text) => unknown.push((warning.line, text))
      :repeated_label(_, _) | :repeated_operation(_) => {}
      else => panic("unexpected warning: {warning.finding}")
    }
  }

  expect wrong_calls == model.wrong_calls
  expect unknown == model.unknown
  compare_links(web_page.render(links), model)
}

// Each step has its own id, and each reference is a link to it that shows its number.
fn compare_links(page: Str, model: Writer) {
  var ids = List<Text>(), step_links = List<Text>()
  for line in page.lines() {
    if line.strip_prefix("<div class=\"step\" id=\"") is some(rest) { ids.push(rest.cut('"').0) }
    if line.starts_with("<p class=\"usage\">") { continue }
    for rest in line.split_text("<a href=")[1..] {
      link = "<a href={rest.cut('<').0}</a>"
      if link.contains("-step-") { step_links.push(link) }
    }
  }

  var expected_ids = List<Text>()
  for at, algorithm in model.algorithms {
    for step in algorithm.steps {
      expected_ids.push("algorithm-{at + 1}-step-{step.parts.join(".")}")
    }
  }

  expect ids == expected_ids
  expect step_links == model.step_links
}

test "numbers, references and calls agree with the model" { compare(u64(each(0..500))) }

test "the same holds for other seeds" (seed: u64) { compare(seed) }
