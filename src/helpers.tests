import ./checks
import ./document
import ./links { Links }

// The warnings about an algorithm with these steps, without their lines.
pub fn warnings_about(steps: Str) -> List<Text> {
  sections = document.parse("# @F(_p_)\n{steps}") catch e { panic("{e.problem.message}") }
  links = Links(sections)
  checks.run(links).map(warning => {
    text = warning.text(links)
    Text(text.cut_text("F, step ").1 else text)
  })
}
