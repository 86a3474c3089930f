// Reads a template with both readers, and compares what they make of it.

import ./old_module { OldModule }
import ./reader
import ./template { FieldBox, Mistake, Template }

pub type Outcome = accepted(Template) | refused(Mistake)

pub data Comparison { by_new: Outcome, by_old: Outcome }

pub fn both_readers(source: [u8]) -> Comparison {
  // Each side is its own reader's answer, even if that's a mistake.
  claim match result.by_new {
    :accepted(ours) => reader.read(source) returned ours
    :refused(mistake) => reader.read(source) failed mistake
  }

  claim match result.by_old {
    :accepted(theirs) => OldModule.read(source) returned theirs
    :refused(mistake) => OldModule.read(source) failed mistake
  }

  Comparison {
    by_new: Outcome.accepted(reader.read(source)) catch mistake { :refused(mistake) },
    by_old: Outcome.accepted(OldModule.read(source)) catch mistake { :refused(mistake) },
  }
}

pub fn Comparison.is_same(self) -> Bool { @by_new == @by_old }

pub data Disagreement {}

// Returns the new reader's boxes, but only if they're also the old reader's.
pub fn agreed_template(source: [u8]) -> Template {
  claim if succeeds { reader.read(source) returned result }
  claim if succeeds {
    any OldModule.read(asked) returned theirs { asked == source and theirs == result }
  }

  comparison = both_readers(source)
  if not comparison.is_same() { fail Disagreement {} }
  match comparison.by_new {
    :accepted(template) => template
    :refused(mistake) => fail mistake
  }
}

// Returns a line for the label and one for each box, and then the verdict.
pub fn Comparison.report(self) -> List<Text> {
  var lines = List<Text>()
  if @by_new is :accepted(ours) and @by_old is :accepted(theirs) {
    is_same_size = ours.width == theirs.width and ours.height == theirs.height
    lines.push(side_by_side(is_same_size, describe_label(ours), describe_label(theirs)))
    for at in 0..max(ours.boxes.size, theirs.boxes.size) {
      is_same = ours.boxes.get(at) == theirs.boxes.get(at)
      lines.push(
        side_by_side(is_same, describe_box(ours.boxes, at), describe_box(theirs.boxes, at))
      )
    }
  } else {
    lines.push(side_by_side(@is_same(), describe_outcome(@by_new), describe_outcome(@by_old)))
  }

  lines.push(if @is_same() { "the readers agree" } else { "THE READERS DISAGREE" })
  lines
}

// Two descriptions can be equal though the values aren't, if the content isn't UTF-8.
fn side_by_side(is_same: Bool, ours: Str, theirs: Str) -> Text {
  if is_same { "same     {ours}" } else { "DIFFERS  {ours}; the old reader has {theirs}" }
}

fn describe_outcome(outcome: Outcome) -> Text {
  match outcome {
    :accepted(template) => "a {describe_label(template)}"
    :refused(mistake) => "a mistake on {mistake.description()}"
  }
}

fn describe_label(template: Template) -> Text {
  "label of {template.width} x {template.height} dots"
}

fn describe_box(boxes: [FieldBox], at: Int) -> Text {
  box = boxes.get(at) else return "no box"
  "line {box.line}: {box.kind.title} at {box.anchor.x},{box.anchor.y}, "
    + "turned {box.rotation.degrees}, {box.align.name}, {box.height} high, W{box.bar_width}: "
    + "\"{box.content.utf8_lossy()}\""
}
