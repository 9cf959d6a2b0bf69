// Prints a proposal as one web page, where operations and references are links.
import markup
import unicode
import ./document { Place }
import ./links { Links, Usage }
import ./marks { Token }
import ./numbering
import ./plain_text

const style: Html = embed "style.html"

pub fn render(links: Links) -> Text {
  claim terminates

  usage = links.usage()
  var body = List<Html>()
  for at, section in links.sections {
    if section.level > 0 { body.push(heading(links, at)) }
    for block in section.blocks {
      body.push(match block {
        :paragraph(tokens) => "<p>{wording(links, at, tokens)}</p>\n"
        :fenced(text) => "<pre><code>{inside_fence(text)}</code></pre>\n"
        :step(index) => step(links, at, index)
      })
    }

    body += usage_lines(links, usage[at])
  }

  page: Html = """
    <!doctype html>
    <html lang="en">
    <meta charset="utf-8">
    <meta name="viewport" content="width=device-width, initial-scale=1">
    <title>{title(links)}</title>
    {style}{body}</html>

    """
  page.into_text()
}

fn title(links: Links) -> Text {
  first = links.sections.find_where(section => section.level > 0) else return "Algorithms"
  plain_text.wording(links, first, links.sections[first].heading)
}

// Leaves out the fences and the name of a language, but keeps any other words on their lines.
fn inside_fence(text: Str) -> Text {
  var lines = text.lines()
  last = lines.size - 1
  (opening, closing) = (after_fence(lines[0]), after_fence(lines[last]))
  if closing.is_empty() { lines.truncate(last) } else { lines[last] = closing }
  if opening.words().count() <= 1 { lines.remove(0) } else { lines[0] = opening }
  lines.join("\n")
}

fn after_fence(line: Str) -> Str { unicode.trim(unicode.trim(line).trim_start_chars("`")) }

fn anchor(links: Links, place: Place) -> Text {
  algorithm = "algorithm-{links.sections[place.section].number}"
  if place.step is none { algorithm } else { "{algorithm}-step-{links.step_number(place)}" }
}

fn link(links: Links, place: Place, text: Str) -> Html {
  "<a href=\"#{anchor(links, place)}\">{text}</a>"
}

fn heading(links: Links, at: Size) -> Html {
  section = links.sections[at]
  var text = wording(links, at, section.heading)
  if section.signature is some(signature) {
    id = anchor(links, Place { section: at })
    rest = wording(links, at, section.heading[1..])
    text = "<span id=\"{id}\">§{section.number} {signature.name}{rest}</span>"
  }

  match section.level {
    1 => "<h1>{text}</h1>\n"
    2 => "<h2>{text}</h2>\n"
    3 => "<h3>{text}</h3>\n"
    4 => "<h4>{text}</h4>\n"
    5 => "<h5>{text}</h5>\n"
    else => "<h6>{text}</h6>\n"
  }
}

// The number is written out, and isn't left to the browser, so that it always matches a reference.
fn step(links: Links, section: Size, index: Size) -> Html {
  source = links.sections[section].steps[index]
  id = anchor(links, Place { section, step: index })
  marker: Html = "<a class=\"marker\" href=\"#{id}\">{numbering.marker(source.number)}.</a>"
  text: Html = "<span>{wording(links, section, source.wording)}</span>"
  "<div class=\"step\" id=\"{id}\" style=\"--depth: {source.depth()}\">{marker} {text}</div>\n"
}

fn usage_lines(links: Links, usage: Usage) -> List<Html> {
  var lines = List<Html>()
  for (label, places) in usage.lists() {
    var items = List<Html>()
    for place in places {
      if not items.is_empty() { items.push(", ") }
      items.push(link(links, place, links.citation(place)))
    }

    lines.push("<p class=\"usage\">{label}: {items}</p>\n")
  }

  lines
}

fn wording(links: Links, section: Size, tokens: [Token]) -> Html {
  var html: Html = ""
  for at, token in tokens {
    html.add(match token.kind {
      :variable => "<var>{token.inner_text()}</var>"
      :code => "<code>{token.code_text()}</code>"
      :operation if links.operation(token.operation_name()) is some(callee) => {
        link(links, Place { section: callee }, token.operation_name())
      }
      :reference if links.referent(section, token) is some(target) => {
        link(links, target, links.step_number(target))
      }
      :operation | :reference | :malformed => "<span class=\"broken\">{token.shown()}</span>"
      :space if starts_new_line(token, tokens[at + 1..]) => "<br>\n"
      :word | :space | :symbol | :literal => "{token.text}"
    })
  }

  html
}

// Lines are wrapped by the browser, but a bullet or a table's row keeps its own, and so does the
// text after a blank line.
fn starts_new_line(space: Token, rest: [Token]) -> Bool {
  breaks = space.text.count("\n")
  if breaks != 1 { return breaks > 1 }
  line = rest[..rest.find_where(token => token.text.has('\n')) else rest.size]
  [first, second, ..] = line else return false
  (first.text is "-" | "*" | "|" and second.kind == :space)
    or (first.text == "|" and line.last()?.text == "|")
}
