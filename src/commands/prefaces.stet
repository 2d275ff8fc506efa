// What an upgrade prints before its first commit. For a folder that's still to be adopted it's held
// back, since a folder that `init` refuses gets nothing on standard output.
import /src/output

type Line = output(Text) | warning(Text)

pub type Preface { is_held: Bool, lines: List<Line> = [] }

pub fn Preface.new(is_held: Bool) -> Preface { Preface { is_held } }

pub fn Preface.say(edit self, text: Str) { @add(:output(text)) }
pub fn Preface.warn(edit self, text: Str) { @add(:warning(text)) }

fn Preface.add(edit self, take line: Line) {
  @lines.push(line)
  if not @is_held { @release() }
}

// Prints all that's been held back.
pub fn Preface.release(edit self) {
  for line in @lines {
    match line {
      :output(text) => output.say(text)
      :warning(text) => output.tell(text)
    }
  }

  @lines.clear()
}
