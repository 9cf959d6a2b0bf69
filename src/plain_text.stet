// Prints a proposal for a terminal.
import ./document { Section, Step }
import ./marks { Token }
import ./numbering

pub fn render(sections: [Section]) -> Text {
  var page = ""
  for section in sections {
    if section.level > 0 {
      number = if section.signature is none { "" } else { "§{section.number} " }
      add_block(edit page, "{"#".repeat(section.level)} {number}{wording(section.heading)}")
    }

    var follows_step = false
    for block in section.blocks {
      match block {
        :paragraph(tokens) => add_block(edit page, wording(tokens))
        :fenced(text) => add_block(edit page, text)
        :step(index) if follows_step => page.add("{step_text(section.steps[index])}\n")
        :step(index) => add_block(edit page, step_text(section.steps[index]))
      }

      follows_step = block is :step(_)
    }
  }

  page
}

fn add_block(edit page: Text, block: Str) {
  if not page.is_empty() { page.add("\n") }
  page.add("{block}\n")
}

// A step's later lines are lined up with the wording of its first.
fn step_text(step: Step) -> Text {
  lead = "{"   ".repeat(step.depth())}{numbering.marker(step.number)}. "
  var lines = List<Text>()
  for line in wording(step.wording).split('\n') {
    margin = if lines.is_empty() { lead } else { " ".repeat(lead.size) }
    lines.push("{margin}{line}".trim_end())
  }

  lines.join("\n")
}

fn wording(tokens: [Token]) -> Text {
  var text = ""
  for token in tokens {
    text.add(if token.kind == :operation { token.operation_name() } else { token.text })
  }

  text
}
