// Reads a proposal into sections, paragraphs and numbered steps.
import unicode
import ./marks { Token }
import ./numbering { Number }
import ./signature { Signature }

// A heading and all that follows it, up to the next. It's an algorithm if it has a signature, and
// only then can it have steps.
pub type Section {
  pub readonly level: Size = 0,  // This is 0 for the text above the first heading.
  pub readonly heading: List<Token> = [],
  pub readonly signature: Signature? = none,
  pub readonly number: Size = 0,  // Algorithms are counted from 1, and other sections aren't.
  pub readonly blocks: List<Block> = [],
  pub readonly steps: List<Step> = [],
  pub readonly lookalikes: List<Lookalike> = [],
}
  claim if @signature is some(declared) { signature.is_read_from(declared, @heading) }
  claim @signature is not none or @steps.is_empty()

  // The steps count up from 1, and skip no number.
  claim every at in 0..@steps.size {
    numbering.follows(if at == 0 { [] } else { @steps[at - 1].number }, @steps[at].number)
  }

  claim every step in @steps {
    every position in step.number { position >= 1 }
  }

  // No two steps share a number.
  claim every later in 0..@steps.size, earlier in 0..later {
    numbering.is_before(@steps[earlier].number, @steps[later].number)
      and @steps[earlier].number != @steps[later].number
  }

  // Every step has its place among the blocks, which are what's printed and checked.
  claim every at in 0..@steps.size {
    any block in @blocks { block is :step(index) and index == at }
  }

// No two steps of an algorithm look the same in a reference, a warning or a link.
pub proof fn steps_print_differently(section: Section, earlier: Size, later: Size) {
  require earlier < later < section.steps.size
  claim numbering.written(section.steps[earlier].number)
    != numbering.written(section.steps[later].number)

  numbering.prints_differently(section.steps[earlier].number, section.steps[later].number)
}

fn Section.add_step(
  edit self,
  depth: Size,
  take label: Text?,
  take wording: List<Token>,
  line: Int,
) {
  require @signature is not none

  previous: [Int] = @steps.last()?.number else []
  number = numbering.next(previous, depth)
  prove every step in @steps {
    numbering.is_before(step.number, number) and step.number != number
  } by {
    if step.number != previous { numbering.never_repeats(step.number, previous, number) }
  }

  @blocks.push(:step(@steps.size))
  @steps.push(Step { number, label, wording, line })
}

pub type Block = paragraph(List<Token>) | fenced(Text) | step(index: Size)

// Steps are kept in the order they're written, and not as a tree, so nothing has to recurse.
pub data Step { number: Number, label: Text?, wording: List<Token>, line: Int }

pub fn Step.depth(self) -> Size { @number.size - 1 }

// Whether `other` is one of a step's substeps, at any depth.
pub fn Step.holds(self, other: Step) -> Bool {
  other.depth() > @depth() and other.number[..@number.size] == @number
}

// A line that looks like a step, but is part of a step's wording or of a paragraph.
pub data Lookalike { line: Int, step: Size? }

// A section, or one of its steps, by position.
pub data Place { section: Size, step: Size? = none }

// A run of wording whose marks are checked.
pub data Passage { place: Place, tokens: [Token] }

pub spec fn Section.after_signature(self) -> [Token] {
  if @signature is none { return @heading }
  @heading[(@heading.find_where(token => token.is_symbol(")")) else -1) + 1..]
}

// Whether `tokens` are a step's wording, or with no step, a paragraph or the rest of the heading.
pub spec fn Section.has_wording(self, step: Size?, tokens: [Token]) -> Bool {
  if step is some(index) {
    return index < @steps.size and tokens == @steps[index].wording
  }

  tokens == @after_signature()
    or any block in @blocks { block is :paragraph(own) and own == tokens }
}

// Lists the section's wording in order, apart from its signature and fenced blocks. `at` is the
// section's own position.
pub fn Section.passages(self, at: Size) -> List<Passage> {
  claim every passage in result {
    passage.place.section == at and @has_wording(passage.place.step, passage.tokens)
  }

  // Nothing is left out.
  claim result.size > 0 and result[0].place.step is none and result[0].tokens == @after_signature()
  claim every index, step in @steps {
    any passage in result {
      passage.place.step == index and passage.tokens == step.wording
    }
  }

  claim every block in @blocks {
    if block is :paragraph(tokens) {
      any passage in result { passage.place.step is none and passage.tokens == tokens }
    }
  }

  whole = Place { section: at }
  start = if @signature is none { 0 } else { signature.size_in(@heading) }
  var found: List<Passage> = [Passage { place: whole, tokens: @heading[start..] }]
  for done, block in @blocks {
    invariant every each in 0..done {
      if @blocks[each] is :step(index) {
        index < @steps.size and any passage in found {
          passage.place.step == index and passage.tokens == @steps[index].wording
        }
      }
    }

    match block {
      :paragraph(tokens) => found.push(Passage { place: whole, tokens })
      :step(step) =>
        found.push(Passage { place: Place { ..whole, step }, tokens: @steps[step].wording })
      :fenced(_) => {}
    }
  }

  found
}

pub table Problem   | message: Str {
  bad_parameters    | "can't read these parameters. Write them as in (_a_, _b_ [, _c_], ..._rest_)"
  bad_indentation   | "this step doesn't line up with any step above it"
  outside_algorithm | "a step has to be under an algorithm's heading, such as # @Name(_x_)"
  unclosed_fence    | "this ``` block is never closed"
}

pub data Unreadable { line: Int, problem: Problem }

pub fn parse(source: Str) -> List<Section> {
  claim terminates

  var reader = Reader { lines: source.trim_prefix("\u{feff}").lines() }
  while reader.at < reader.lines.size {
    decreases reader.lines.size - reader.at

    reader.read_block()
  }

  reader.sections
}

type Reader {
  lines: List<Str>,
  at: Size = 0,
  sections: List<Section> = [Section {}],
  algorithm_count: Size = 0,
  indents: List<Str> = [],  // The indentation of the last step, after that of each one it's in.
}

type LineKind = blank | fence | heading(level: Size) | step(marker: Str, wording: Str) | text

const hash = ascii_set("#")

// Any kind of space counts, since text from a web page often has no-break spaces.
fn indent_of(line: Str) -> Str { unicode.split_prefix_where(line, c => c.is_space()).0 }

fn classify(line: Str) -> LineKind {
  if line.is_blank() { return :blank }
  text = unicode.trim(line)
  if text.strip_prefix("```") is some(rest) and not rest.trim_start_chars("`").has('`') {
    return :fence
  }

  level = line.skip(0, hash)
  if level > 0 and not indent_of(line[level..]).is_empty() { return :heading(level) }

  (marker, after) = text.cut('.')
  rest = after else return :text
  if is_step_marker(marker) and (rest.is_empty() or not indent_of(rest).is_empty()) {
    return :step(marker, unicode.trim(rest))
  }

  :text
}

// Digits, one letter or a small Roman numeral.
fn is_step_marker(marker: Str) -> Bool {
  if marker.size <= 1 { return marker.get(0) is some('0'..='9' | 'a'..='z') }
  marker.bytes.all(byte => byte.is_digit()) or marker.bytes.all(byte => byte is 'i' | 'v' | 'x')
}

fn Reader.section(self) -> edit Section { @sections[@sections.size - 1] }

fn Reader.read_block(edit self) {
  claim @lines.size == old @lines.size and @at > old @at

  text = @lines[@at]
  @at += 1
  line = @at
  match classify(text) {
    :blank => {}
    :fence => @read_fenced(text, line)
    :heading(level) => @start_section(level, unicode.trim(text[level..]), line)
    :step(_, wording) if not @is_wrapped_number(line - 1) =>
      @read_step(indent_of(text), wording, line)
    :step(_, _) | :text => @read_paragraph(text, line)
  }
}

fn Reader.start_section(edit self, level: Size, title: Str, line: Int) {
  heading = marks.tokenize(title, line)
  found = signature.parse(heading) catch _ { fail Unreadable { line, problem: :bad_parameters } }
  var section = Section { level, heading, signature: found }
  if section.signature is not none {
    @algorithm_count += 1
    section.number = @algorithm_count
  }

  @sections.push(section)
  @indents.clear()
}

fn Reader.read_fenced(edit self, opening: Str, line: Int) {
  fence = unicode.split_prefix_where(unicode.trim(opening), c => c == '`').0
  size = @lines[@at..].find_where(text => unicode.trim(text).starts_with(fence))
    else fail Unreadable { line, problem: :unclosed_fence }
  text = @lines[@at - 1..@at + size + 1].join("\n")
  @at += size + 1
  @section().blocks.push(:fenced(text))
}

fn Reader.read_paragraph(edit self, first: Str, line: Int) {
  var text: Text = first.trim_end()
  while @at < @lines.size and @is_wording(@at) {
    text.add("\n{@lines[@at].trim_end()}")
    @at += 1
  }

  wording = marks.tokenize(text, line)
  if @section().signature is not none { @note_lookalikes(line - 1, wording, none) }
  @section().blocks.push(:paragraph(wording))
}

fn Reader.read_step(edit self, indent: Str, first: Str, line: Int) {
  from indent

  if @section().signature is none { fail Unreadable { line, problem: :outside_algorithm } }
  depth = @enter(indent) else fail Unreadable { line, problem: :bad_indentation }

  var label: Text? = none, text: Text = first
  if marks.cut_label(first, "\{#", "}") is some((name, rest)) {
    label = name
    text = unicode.trim(rest)
  }

  while @next_continuation() is some(found) {
    text.add("\n".repeat(found + 1 - @at) + unicode.trim(@lines[found]))
    @at = found + 1
  }

  wording = marks.tokenize(text, line)
  @note_lookalikes(line, wording, @section().steps.size)
  @section().add_step(depth, label, wording, line)
}

// Looks through the lines that were just read as `wording`, from the one at `first` on.
fn Reader.note_lookalikes(edit self, first: Size, wording: [Token], step: Size?) {
  if first == @at { return }
  enclosed = enclosed_lines(wording)
  for at in first..@at {
    line = at + 1
    if @is_wrapped_number(at) or (@is_numbered_another_way(at) and not enclosed.has(line)) {
      @section().lookalikes.push(Lookalike { line, step })
    }
  }
}

// Returns the depth of a step with this indentation, or none if it fits nowhere. Indentation is
// compared as text, so the width of a tab never matters.
fn Reader.enter(edit self, indent: Str) -> Size? {
  from indent

  if @indents.find(indent) is some(depth) {
    @indents.truncate(depth + 1)
    return depth
  }

  if @indents.last() is some(outer) and not indent.starts_with(outer) { return none }
  @indents.push(indent)
  @indents.size - 1
}

// Finds the line that carries on a step. After a blank line, it has to be indented.
fn Reader.next_continuation(self) -> Size? {
  blanks = try @lines[@at..].find_where(line => not line.is_blank())
  found = @at + blanks
  if not @is_wording(found) or (blanks > 0 and indent_of(@lines[found]).is_empty()) { return none }
  found
}

// Whether a line can carry on a step or a paragraph. A "0." alone is the end of a wrapped sentence
// if the line above is unfinished and nothing is indented under it, and otherwise an empty step.
fn Reader.is_wording(self, at: Size) -> Bool {
  kind = classify(@lines[at])
  if kind is not :step(_, "") { return kind is :text or @is_wrapped_number(at) }
  is_unfinished = unicode.trim(@lines[at - 1]).bytes.last() is some(last) and last is not '.' | ':'
  has_body = @lines[at + 1..].first_where(line => not line.is_blank()) is some(below)
    and indent_of(below).size > indent_of(@lines[at]).size
  is_unfinished and not has_body
}

// Whether a line that would be a first substep is more likely the rest of the sentence above it, as
// "0. Then log it" is under "Let _x_ be".
fn Reader.is_wrapped_number(self, at: Size) -> Bool {
  :step(marker, wording) = classify(@lines[at]) else return false
  outer = @indents.last() else return false
  indent = indent_of(@lines[at])
  indent.size > outer.size
    and indent.starts_with(outer)
    and not wording.is_empty()
    and marker is not "1" | "a" | "i"
    and not can_lead_to_substeps(@lines[at - 1])
}

fn can_lead_to_substeps(line: Str) -> Bool {
  tokens = marks.tokenize(unicode.trim(line), 0)
  last = tokens.last() else return true
  last.text.lower_ascii() is "." | ":" | "," | "then" | "do" | "else" | "otherwise"
}

// Whether a line begins as a step would in another notation, such as "1)", "A.", "1.1." or "aa.".
fn Reader.is_numbered_another_way(self, at: Size) -> Bool {
  (marker, rest) = unicode.split_prefix_where(unicode.trim(@lines[at]), c => not c.is_space())
  if rest.is_empty() { return false }
  if marker.strip_suffix(")") is some(number) {
    return marks.is_number(number) or (number.char_list() is [only] and unicode.is_letter(only))
  }

  number = marker.strip_suffix(".") else return false
  match number.char_list() {
    [only] => unicode.is_upper(only)
    // Anywhere else, this is more likely a short word that ends a wrapped sentence.
    [first, second] =>
      unicode.is_lower(first) and unicode.is_lower(second) and @indents.has(indent_of(@lines[at]))
    else => number.has('.') and number.split('.').all(marks.is_number)
  }
}

// The lines that begin in backticks, or with the last word in a bracket, as "0) + 1" does under
// "max(_x_,". A parenthesis in quotes can only close one in the same quotes.
fn enclosed_lines(wording: [Token]) -> Set<Int> {
  var lines = Set<Int>(), open = 0, open_in_quotes = 0
  for at, token in wording {
    if token.kind == :code {
      for later in 1..=token.text.count("\n") { lines.add(token.line + later) }
    }

    if token.kind == :symbol { open_in_quotes = 0 }
    edit count = if token.kind == :literal { open_in_quotes } else { open }
    if token.opens_group() or token.text == "(" { count += 1 }
    if (token.closes_group() or token.text == ")") and count > 0 {
      count -= 1
      if wording.get(at - 2) is some(gap) and gap.kind == :space and gap.text.has('\n') {
        lines.add(token.line)
      }
    }
  }

  lines
}
