// Ways to show how a draft is read, and drafts that are jumbled together from lines whose reading
// depends on their neighbors.
import ../picking { pick }
import ./layout { read }

// Each section as "Title: sentence | sentence".
pub fn outline(draft: Str) -> List<Text> {
  speech = read(draft)
  speech.sections.map(section => {
    texts = speech.sentences[section.from..section.to].map(sentence => sentence.text())
    "{section.title()}: {texts.join(" | ")}"
  })
}

// Each heading after the first section, with a dash for each heading that it comes under.
pub fn nesting(draft: Str) -> Text {
  read(draft).sections[1..].map(it => "{"-".repeat(it.depth)}{it.title()}").join(", ")
}

// A `Pick` mixes the lines with stage directions, and a `Scrap` with holds and an outline.
pub trait DrawnLine { text(self) -> Text }

pub fn jumble<T: DrawnLine>(drawn: [T]) -> Text { drawn.map(line => line.text()).join("\n") }

const lines: List<Text> = [
  "",
  "",
  "Cost",
  "Law:",
  "## Jobs",
  "Subpoint A",
  "I have two points:",
  "- Cost",
  "1. Cost",
  "2. Law",
  "Point one: cost.",
  "Point two: law.",
  "Rebuttal: No. It is not.",
  "No.",
  "It is so. No.",
  "We asked the head of",
  "Highfield School. No",
  "and she agreed.",
  "I beg to propose",
  "(It is so.)",
]

const directions: List<Text> = [
  "(pause)",
  "[Look at the judges]",
  "(First, smile)",
  "[No. Wait]",
  "[Pause.]",
  "[First, smile!]",
  "[“Why?” ]",
  "[Wait… [3]]",
]

pub data Pick { line: u8, is_direction: Bool }

pub Pick is DrawnLine {
  fn text(self) -> Text {
    pick(if @is_direction { directions } else { lines }, @line)
  }
}

const hold_lines: List<Text> = [
  "[Live rebuttal 0:20]",
  "[POI]",
  "  [poi 10s]",
  "[Live: first, cost and health, 1 min]",
]

// A hold could come between any of these, whose reading depends on what's promised.
const outline_lines: List<Text> = [
  "First, cost. Second, health.",
  "Cost",
  "Health",
  "## Health",
  "Rebuttal",
  "Evidence:",
  "Who pays",
  "Point 2",
  "Rebuttal:It is not.",
  "Fares rose.",
  "(pause)",
]

pub type Scrap = hold(u8) | outline(u8) | other(u8)
pub type Scraps = List<Scrap> where it.size <= 14

pub Scrap is DrawnLine {
  fn text(self) -> Text {
    match self {
      :hold(drawn) => pick(hold_lines, drawn)
      :outline(drawn) => pick(outline_lines, drawn)
      :other(drawn) => pick(lines, drawn)
    }
  }
}
