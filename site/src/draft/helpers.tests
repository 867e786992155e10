// Drafts that are jumbled together from lines whose reading depends on their neighbors.
const lines: List<Text> = [
  "",
  "",
  "Cost",
  "Law:",
  "## Jobs",
  "Subpoint A",
  "I have two points:",
  "- Cost",
  "1. Cost",
  "2. Law",
  "Point one: cost.",
  "Point two: law.",
  "Rebuttal: No. It is not.",
  "No.",
  "It is so. No.",
  "We asked the head of",
  "Highfield School. No",
  "and she agreed.",
  "I beg to propose",
  "(It is so.)",
]

const directions: List<Text> = [
  "(pause)",
  "[Look at the judges]",
  "(First, smile)",
  "[No. Wait]",
  "[Pause.]",
  "[First, smile!]",
  "[“Why?” ]",
  "[Wait… [3]]",
]

pub data Pick { line: u8, is_direction: Bool }

pub fn jumble(picks: [Pick]) -> Text {
  picks
    .map(pick => {
      choices = if pick.is_direction { directions } else { lines }
      choices[Int(pick.line) % choices.size]
    })
    .join("\n")
}

pub const hold_lines: List<Text> = [
  "[Live rebuttal 0:20]",
  "[POI]",
  "  [poi 10s]",
  "[Live: first, cost and health, 1 min]",
]

// A hold could come between any of these, whose reading depends on what's promised.
const outline_lines: List<Text> = [
  "First, cost. Second, health.",
  "Cost",
  "Health",
  "## Health",
  "Rebuttal",
  "Evidence:",
  "Who pays",
  "Point 2",
  "Rebuttal:It is not.",
  "Fares rose.",
  "(pause)",
]

pub type Scrap = hold(u8) | outline(u8) | other(u8)
pub type Scraps = List<Scrap> where it.size <= 14

pub fn jumble_with_holds(scraps: [Scrap]) -> Text {
  scraps
    .map(scrap => match scrap {
      :hold(at) => hold_lines[Int(at) % hold_lines.size]
      :outline(at) => outline_lines[Int(at) % outline_lines.size]
      :other(at) => lines[Int(at) % lines.size]
    })
    .join("\n")
}
