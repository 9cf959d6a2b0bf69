// Prints a proposal for a terminal.
import ./document { Section, Step }
import ./links { Links, Usage, named_step }
import ./marks { Token }
import ./numbering

pub fn render(links: Links) -> Text {
  claim terminates

  usage = links.usage()
  var page = ""
  for at, section in links.sections {
    if section.level > 0 {
      number = if section.signature is none { "" } else { "§{section.number} " }
      add_block(
        edit page,
        "{"#".repeat(section.level)} {number}{wording(links, at, section.heading)}",
      )
    }

    var follows_step = false
    for block in section.blocks {
      match block {
        :paragraph(tokens) => add_block(edit page, wording(links, at, tokens))
        :fenced(text) => add_block(edit page, text)
        :step(index) if follows_step => page.add("{step_text(links, at, section.steps[index])}\n")
        :step(index) => add_block(edit page, step_text(links, at, section.steps[index]))
      }

      follows_step = block is :step(_)
    }

    footer = usage_lines(links, usage[at])
    if not footer.is_empty() { add_block(edit page, footer.join("\n")) }
  }

  page
}

fn usage_lines(links: Links, usage: Usage) -> List<Text> {
  usage.lists()
    .map(((label, places)) => "{label}: {places.map(place => links.citation(place)).join(", ")}")
}

fn add_block(edit page: Text, block: Str) {
  if not page.is_empty() { page.add("\n") }
  page.add("{block}\n")
}

// A step's later lines are lined up with the wording of its first.
fn step_text(links: Links, section: Size, step: Step) -> Text {
  lead = "{"   ".repeat(step.depth())}{numbering.marker(step.number)}. "
  var lines = List<Text>()
  for line in wording(links, section, step.wording).split('\n') {
    margin = if lines.is_empty() { lead } else { " ".repeat(lead.size) }
    lines.push("{margin}{line}".trim_end())
  }

  lines.join("\n")
}

// A reference prints the number that its step has now, and an operation loses its mark. All else is
// printed as it was written, even a reference that leads nowhere.
spec fn printed(sections: [Section], section: Int, token: Token) -> [u8] {
  if named_step(sections, section, token) is some((target, step)) {
    return numbering.written(sections[target].steps[step].number)
  }

  if token.kind == :operation and token.text.size > 0 {
    token.text.bytes[1..]
  } else {
    token.text.bytes
  }
}

pub fn wording(links: Links, section: Size, tokens: [Token]) -> Text {
  claim result.bytes == tokens.flat_map(token => printed(links.sections, section, token))

  var text = ""
  for token in tokens {
    if token.kind == :reference and links.referent(section, token) is some(target) {
      text.add(links.step_number(target))
    } else {
      text.add(token.shown())
    }
  }

  text
}
