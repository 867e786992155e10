// Drafts that are jumbled together from lines whose reading depends on their neighbors.
const lines: List<Text> = [
  "",
  "",
  "Cost",
  "Law:",
  "## Jobs",
  "Subpoint A",
  "I have two points:",
  "- Cost",
  "1. Cost",
  "2. Law",
  "Point one: cost.",
  "Point two: law.",
  "Rebuttal: No. It is not.",
  "No.",
  "It is so. No.",
  "We asked the head of",
  "Highfield School. No",
  "and she agreed.",
  "I beg to propose",
  "(It is so.)",
]

const directions: List<Text> = [
  "(pause)",
  "[Look at the judges]",
  "(First, smile)",
  "[No. Wait]",
  "[Pause.]",
  "[First, smile!]",
  "[“Why?” ]",
  "[Wait… [3]]",
]

pub data Pick { line: u8, is_direction: Bool }

pub fn jumble(picks: [Pick]) -> Text {
  picks
    .map(pick => {
      choices = if pick.is_direction { directions } else { lines }
      choices[Int(pick.line) % choices.size]
    })
    .join("\n")
}
