// Drafts that are written from a plan, which says where each argument really ends. The claims take
// the sections and links as they were read, so they can't see an argument that's ended too soon.
import ./draft/fair_copy
import ./draft/layout
import ./picking { pick }
import ./promises/finding
import ./promises/matching
import ./timing/cuts { Cuts }

const opening = "First, cost. Second, the health impact. Third, jobs."
const titles: List<Text> = ["Cost", "Public health", "Jobs"]
const heading_styles: List<Text> = ["_", "_:", "**_**", "# _", "## _"]

// Any of these can stand between two sentences of an argument, whose title goes at the _.
const insertions: List<Text> = [
  "Claim:\n",
  "WARRANTS\n",
  "\n\nevidence\n\n",
  "**Examples**\n",
  "**Explanation**: ",
  "Analysis\nWhat the survey found\n",
  "Mechanism:\nLink:\n",
  "**Claim:** It is so.\n**Impact:** ",
  "Impact:\n",
  "Subpoint A\n",
  "SUB POINT B: More\n",
  "### In detail\n",
  "— Adam Smith\n",
  "Evidence:\n○ Fares\n▪Books\n",
  "\n-fares\n\n",
  "-5 degrees\n",
  "_ (continued)\n",
  "# _, CONT’D\n",
  "Evidence (continued)\n",
]

const continuations: List<Text> = [
  "_ (Continued)", "_ cont'd", "_—continued", "Continued: _", "_ (contd.)", "_ continued…",
]

type Picks = List<u8> where it.size <= 4
data Argument { is_unwritten: Bool, insertions: Picks, has_empty_label: Bool }

// After the three arguments, the speaker may go back to any of them.
data Return { argument: u8, wording: u8 }
type Returns = List<Return> where it.size <= 3
data Plan { style: u8, arguments: (Argument, Argument, Argument), returns: Returns }

// The draft, and the last sentence of each argument.
fn written(plan: Plan) -> (Text, List<Text>) {
  var draft = "{opening}\n", ends = List<Text>()
  for at, argument in [plan.arguments.0, plan.arguments.1, plan.arguments.2] {
    draft.add("{pick(heading_styles, plan.style).replace("_", titles[at])}\n")
    if argument.is_unwritten {
      ends.push("Nothing said")
      continue
    }

    draft.add("Listen.\n")
    for drawn in argument.insertions {
      draft.add("{pick(insertions, drawn).replace("_", titles[at])}It is true.\n")
    }

    ends.push("That makes {at}.")
    draft.add("{ends[at]}\n")
    if argument.has_empty_label { draft.add("Impact:\n") }
  }

  for count, drawn in plan.returns {
    at = Int(drawn.argument) % titles.size
    title = pick(continuations, drawn.wording).replace("_", titles[at])
    ends[at] = "That makes {count} more."
    draft.add("{pick(heading_styles, plan.style).replace("_", title)}\n{ends[at]}\n")
  }

  ("{draft}Conclusion\nVote for us.", ends)
}

// The sentence that each point's stamp waits for.
fn ends_found(draft: Str) -> List<Text> {
  speech = layout.read(draft)
  matching.links(speech, finding.promises(speech)).map(link => {
    section = speech.whole(link?.section else return "No section")
    speech.sentences[section.from..section.to].last()?.text() else "Nothing said"
  })
}

test "each point goes by the last sentence of its argument, however that's laid out" (plan: Plan) {
  (draft, ends) = written(plan)
  expect ends_found(draft) == ends

  // The copy leaves out a heading with nothing under it.
  for at, end in ends_found(fair_copy.write(layout.read(draft), Cuts {})) {
    expect end == ends[at] or ends[at] == "Nothing said"
  }
}

const conclusions: List<Text> = [
  "Conclusion", "Conclusions", "Closing statement", "CLOSING REMARKS", "Concluding Remarks",
]

const conclusion_styles: List<Text> = ["_\n", "_:\n", "**_**\n", "# _\n", "_: ", "**_:** "]

// Any of these can stand in a conclusion, with an argument's title at the _.
const recaps: List<Text> = [
  "Health has an impact on jobs and their cost.\n",
  "### _\nIt matters.\n",
  "### _\n#### In short\nHealth has an impact.\n",
  "### _ (continued)\nIt matters.\n",
  "Subpoint A: _\nIt matters.\n",
  "Impact:\nHealth has an impact.\n",
]

data Conclusion { title: u8, style: u8, recaps: Returns }

test "however a conclusion sums up, each point goes by its own argument or by none" (
  plan: Plan,
  conclusion: Conclusion,
  dropped: u8,
) {
  (draft, ends) = written(Plan { ..plan, returns: [] })
  var text = "{draft.trim_suffix("Conclusion\nVote for us.")}", expected = ends

  // The last argument may never have been begun.
  if dropped % 2 == 1 {
    text = text.cut_text("\n{pick(heading_styles, plan.style).replace("_", "Jobs")}\n").0 + "\n"
    expected[2] = "No section"
  }

  title = pick(conclusions, conclusion.title)
  text.add(pick(conclusion_styles, conclusion.style).replace("_", title) + "Vote for us.\n")
  for drawn in conclusion.recaps {
    text.add(pick(recaps, drawn.wording).replace("_", pick(titles, drawn.argument)))
  }

  expect ends_found(text) == expected
}

// Any of these can begin a sentence of an argument.
const lead_words: List<Text> = [
  "Point taken:",
  "POINT MADE:",
  "Argument over:",
  "Contention aside:",
  "**Point taken:**",
  "**Remember:**",
  "**Remember**:",
  "**Key point:**",
  "**Fares hurt the poor:**",
  "**Jobs and health:**",
  "**Introduction:**",
]

const sentence_ends: List<Text> = ["pupils walk.", "Pupils walk. They", "pupils walk (Smith, 2020)"]

test "whatever words lead into an argument's sentences, they're spoken and make no section" (
  plan: Plan,
  leads: (u8, u8),
  end: u8,
) {
  (draft, ends) = written(plan)
  first = "{pick(lead_words, leads.0)} {pick(sentence_ends, end)}"
  led = draft
    .replace("Listen.\n", "{first}\nListen.\n")
    .replace("That makes", "{pick(lead_words, leads.1)} That makes")
  (plain, speech) = (layout.read(draft), layout.read(led))
  expect speech.sections.map(it => (it.title(), it.depth))
    == plain.sections.map(it => (it.title(), it.depth))
  for at, found in ends_found(led) {
    expect found == ends[at].replace("That makes", "{pick(lead_words, leads.1)} That makes")
  }
}
