// Finds what the names in a proposal refer to. If a name is declared twice, the first one counts.
import ./document { Place, Section, Step }
import ./marks { Token }
import ./numbering
import ./signature { Signature }

// The first section whose heading declares an operation.
pub spec fn first_declaring(sections: [Section], name: [u8]) -> Int? {
  sections.find_where(
    section => section.signature is some(signature) and signature.name.bytes == name
  )
}

// The first step that carries a label.
pub spec fn first_labeled(steps: [Step], label: Str) -> Int? {
  steps.find_where(step => step.label is some(own) and own == label)
}

// The positions of the section and the step that a reference in `section` names.
pub spec fn named_step(sections: [Section], section: Int, reference: Token) -> (Int, Int)? {
  if reference.kind != :reference { return none }
  (owner, label) = reference.reference_parts()
  target = if owner is some(name) { try first_declaring(sections, name) } else { section }
  (target, try first_labeled((try sections.get(target)).steps, label))
}

pub type Links {
  pub readonly sections: [Section],
  operations: Map<Text, Size>,
  labels: List<Map<Text, Size>>,  // Each section has its own labels.
}
  // The tables give the same answers as a search of the document.
  claim every name: Text { @operations.get(name) == first_declaring(@sections, name) }
  claim @labels.size == @sections.size and every at, section in @sections {
    every label: Text {
      @labels[at].get(label) == first_labeled(section.steps, label)
    }
  }

pub fn Links.new(sections: [Section]) -> Links {
  claim terminates
  claim identical(result.sections, sections)

  var operations = Map<Text, Size>()
  for at, section in sections {
    if section.signature is some(signature) and not operations.has(signature.name) {
      operations[signature.name] = at
    }
  }

  Links { sections, operations, labels: sections.map(section => label_positions(section.steps)) }
}

fn label_positions(steps: [Step]) -> Map<Text, Size> {
  // Every label is found, and leads to a step that has it.
  claim every step in steps {
    if step.label is some(label) { result.has(label) }
  }

  claim every label, at in result { at < steps.size and steps[at].label == label }
  claim every label: Text { result.get(label) == first_labeled(steps, label) }

  var positions = Map<Text, Size>()
  for at, step in steps {
    if step.label is some(label) and not positions.has(label) { positions[label] = at }
  }

  positions
}

// The section that declares an operation.
pub fn Links.operation(self, name: Str) -> Size? {
  claim result == first_declaring(@sections, name)

  @operations.get(name)
}

pub fn Links.signature(self, section: Size) -> read Signature {
  @sections[section].signature else panic("the section is an algorithm")
}

pub fn Links.labeled_step(self, section: Size, label: Str) -> Size? { @labels[section].get(label) }

// The step that a reference in `section` names.
pub fn Links.referent(self, section: Size, reference: Token) -> Place? {
  claim match named_step(@sections, section, reference) {
    some((target, step)) => result is some(place) and place.section == target and place.step == step
    none => result is none
  }

  (owner, label) = reference.reference_parts()
  target = if owner is some(name) { try @operation(name) } else { section }
  Place { section: target, step: try @labeled_step(target, label) }
}

pub fn Links.step_number(self, place: Place) -> Text {
  step = place.step else panic("the place is a step")
  numbering.full_text(@sections[place.section].steps[step].number)
}

// As in "§2 Clamp" or "§2 Clamp step 1.a".
pub fn Links.citation(self, place: Place) -> Text {
  algorithm = "§{@sections[place.section].number} {@signature(place.section).name}"
  if place.step is none { algorithm } else { "{algorithm} step {@step_number(place)}" }
}

// The operations that an algorithm's steps name, and the steps that name it. Each is listed once.
pub data Usage { callees: Set<Place> = Set(), callers: Set<Place> = Set() }

// The lists that aren't empty, each with its title.
pub fn Usage.lists(self) -> List<(Text, List<Place>)> {
  lists: List<(Text, List<Place>)> = [("Uses", @callees.keys()), ("Used by", @callers.keys())]
  lists.filter(((_, places)) => not places.is_empty())
}

// Returns a Usage for each section.
pub fn Links.usage(self) -> List<Usage> {
  var usage = List.filled(@sections.size, Usage {})
  for at, section in @sections {
    for index, step in section.steps {
      for token in step.wording {
        if token.kind == :operation and @operation(token.operation_name()) is some(callee) {
          usage[at].callees.add(Place { section: callee })
          usage[callee].callers.add(Place { section: at, step: index })
        }
      }
    }
  }

  usage
}
