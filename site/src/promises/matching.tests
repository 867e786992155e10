import ../draft/layout
import ../picking { pick }

// The title of the section that each promise is linked to.
fn linked(opening: Str, sections: [Str]) -> List<Text> {
  body = sections.map(section => "\n# {section}\nSo it is.").join("")
  speech = layout.read("{opening}{body}")
  links(speech, finding.promises(speech)).map(found => {
    found.map(link => speech.sections[link.section].title()) else "-"
  })
}

test "a heading's words link it, whatever order the sections come in" {
  expect linked("First, it is unfair. Second, it costs a lot.", ["1. Cost", "2. Fairness"])
    == ["2. Fairness", "1. Cost"]
}

test "a heading that's only a number is linked by that" {
  expect linked("First, cost. Finally, law.", ["Point one", "Argument 2"])
    == ["Point one", "Argument 2"]
  expect linked("First, cost. Second, law.", ["Point 1\nThe law is plain."]) == ["-", "Point 1"]
}

test "a number doesn't link a section that's about something else" {
  expect linked("First, cost. Second, law.", ["1. Cost", "2. Safety"]) == ["1. Cost", "-"]
}

test "a section's first sentence links it if it repeats two of the promise's words" {
  opening = "First, poor families will suffer."
  expect linked(opening, ["The bill\nThink of a poor family."]) == ["The bill"]
  expect linked(opening, ["The bill\nThis is a poor plan."]) == ["-"]
}

test "the debate's topic doesn't link a promise to the wrong section" {
  opening = "First, phones distract. Second, phones fuel bullying."
  expect linked(opening, ["Distraction", "Phones at home"]) == ["Distraction", "-"]
}

test "a section delivers one point, unless its heading joins two" {
  opening = "First, school meals. Second, bus fares."
  expect linked(opening, ["School bus fares"]) == ["-", "School bus fares"]
  expect linked(opening, ["Meals and buses"]) == ["Meals and buses", "Meals and buses"]
}

test "the closest heading wins, and then the later" {
  expect linked("First, cost.", ["Cost", "Rebuttal on cost"]) == ["Cost"]
  expect linked("First, cost.", ["Cost to towns", "Cost to farms"]) == ["Cost to farms"]
}

test "neither the opening nor the conclusion delivers a point" {
  expect linked("# Cost\nFirst, cost.", ["Conclusion: cost"]) == ["-"]
}

test "a subheading doesn't take the link from a heading that matches as strongly" {
  lead_in = each("", "\nYes.")
  expect linked("First, health.", ["Cars damage public health{lead_in}\n## Lung health"])
    == ["Cars damage public health"]
  expect linked("First, poor families.", ["The bill\nSubpoint A\nThink of a poor family."])
    == ["The bill"]
}

test "a subheading is linked if it's the stronger match, or is one of several points" {
  expect linked("First, lung health.", ["Health\nYes.\n## Lung health"]) == ["Lung health"]
  group = each("Arguments", "Why cars must go", "Cost and law")
  expect linked("First, cars cost a lot. Second, law.", ["{group}\n## Cost\nYes.\n## Law"])
    == ["Cost", "Law"]
  expect linked("First, poor families.", ["Arguments\n## The bill\nThink of a poor family."])
    == ["The bill"]
}

test "headings with no text between them are read in each other's light" {
  expect linked("First, cost.", ["Cost", "Rebuttal\n## Costs"]) == ["Cost"]
  expect linked("First, cost.", ["Conclusion\n## Cost"]) == ["-"]
  expect linked("First, cost.", ["Point 1\n## Safety"]) == ["-"]
  expect linked("First, cost.", ["Point 1\nSubpoint A: Fares"]) == ["Point 1"]
}

test "a subheading that only mentions another point doesn't split its argument" {
  health = "Health\n## Lung health\nYes.\n## Cost to hospitals"
  expect linked("First, cost. Second, health.", ["Cost", health]) == ["Cost", "Health"]
}

test "counting off a roadmap doesn't cost a point its section" {
  opening = "I will cover cost, law and jobs. First, cost. Second, law. Finally, jobs."
  expect linked(opening, ["Cost", "Law", "Jobs"]) == ["Cost", "Law", "Jobs"]
}

test "however a roadmap is gone over again, each point is promised once and has its section" {
  roadmap = each(
    "I will cover cost, law and jobs.",
    "I have three points: the high cost, the law and lost jobs.",
    "I will cover:\n- Cost\n- Law\n- Jobs\n",
  )
  again = [
    each("First, cost.", "I will discuss cost first.", "My first point is the high cost."),
    each("Second, law.", "Next, the law.", "Then I will discuss law."),
    each("", "Third, jobs.", "Finally, jobs.", "Lastly, the lost jobs."),
  ].join(" ")
  expect linked("{roadmap}\n{again}", ["Cost", "Law", "Jobs"]) == ["Cost", "Law", "Jobs"]
}

test "a point is known again out of its order, but one that only resembles it is new" {
  expect linked("I will cover cost and law. First, law. Second, cost.", ["Cost", "Law"])
    == ["Cost", "Law"]
  alike = each(
    "First, health. Finally, mental health.",
    "First, the cost to us. Second, the cost to them.",
    "First, I will rebut their cost claim. My first point is cost.",
  )
  expect linked(alike, []).size == 2
}

test "a rebuttal doesn't take the link from the argument itself" {
  expect linked("First, cost.", ["Rebuttal on cost", "The cost to working families"])
    == ["The cost to working families"]
}

test "however they're headed and ordered, an argument and a rebuttal each get their own promise" {
  argument = each("Cost", "Point 1: the cost to poor rural working families", "Money\n## Cost")
  rebuttal = each("Rebuttal: cost", "Rebutting their cost claim", "Rebuttal\nNo.\n## Costs")
  sections = each([argument, rebuttal], [rebuttal, argument])
  expect linked("First, cost.", sections) == linked("First, cost.", [argument])
  expect linked("I will rebut their cost case.", sections)
    == linked("I will rebut their cost case.", [rebuttal])
}

test "another argument's label gets a link only if nothing else matches" {
  cost = "Cost\nYes.\nImpact:"
  expect linked("First, the health impact.", [cost, "Public health"]) == ["Public health"]
  expect linked("First, cost. Second, impact.", [cost]) == ["Cost", "Impact"]
}

test "a label's first sentence doesn't take the link from its own argument" {
  expect linked("First, poor families.", ["Point 1\nYes.\nExample:\nThink of a poor family."])
    == ["Point 1"]
}

test "the last continuation takes the link, however the first part was matched" {
  expect linked("First, cost.", ["Point 1", "Law", "Point 1 (continued)"])
    == ["Point 1 (continued)"]
  expect linked("First, poor families.", [
    "Bills\nThink of a poor family.",
    "Law",
    "Bills continued",
    "Jobs",
    "Bills cont'd",
  ]) == ["Bills cont'd"]
}

test "a rebuttal's continuation doesn't take the link from the argument" {
  expect linked("First, cost.", ["Cost", "Rebuttal\n## Cost\nNo.\n## Cost (continued)"]) == ["Cost"]
  expect linked("First, cost.", ["Cost", "Rebuttal\n## Cost", "Cost (continued)"])
    == ["Cost (continued)"]
}

// A plan for an opening that announces its subjects in turn, and may go over them again.
const subjects: List<Text> = ["Cost", "Health", "Jobs", "Noise"]

const first_steps: List<Text> = [
  "I will first discuss _.",
  "I'll first cover _.",
  "Today we will first look at _.",
]

const next_steps: List<Text> = [
  "I will then cover _.",
  "Then I will discuss _.",
  "Then, I'll cover _.",
  "And then we will examine _.",
]

const asides: List<Text> = ["", "It matters.", "I will be brief.", "My partner will cover sleep."]

const goings_over: List<Text> = [
  "",
  "First, cost. Second, health. Third, jobs. Fourth, noise.",
  "First, the high cost.",
  "Now I will discuss cost.",
  "I have four points: cost, health, jobs and noise.",
]

data Steps { first: u8?, aside: u8, next: u8, is_one_list: Bool, going_over: u8 }

fn announced(plan: Steps) -> Text {
  first = plan.first.map(drawn => pick(first_steps, drawn)) else "I will discuss _."
  rest: Text = if plan.is_one_list { "health, jobs and noise" } else { "health and jobs" }
  [
    first.replace("_", "cost"),
    pick(asides, plan.aside),
    pick(next_steps, plan.next).replace("_", rest),
    if plan.is_one_list { "" } else { "Then, noise." },
    pick(goings_over, plan.going_over),
  ].join(" ")
}

test "each point that's announced in turn is promised once, and has its own section" (plan: Steps) {
  opening = announced(plan)
  expect linked(opening, ["Cost", "Health", "Jobs", "Noise"]) == subjects
  expect linked(opening, ["Health", "Jobs", "Noise"]) == ["-", "Health", "Jobs", "Noise"]
  expect linked(opening, ["Point 1", "Point 2", "Point 3"])
    == ["Point 1", "Point 2", "Point 3", "-"]
}

test "a rebuttal, or a step before the speaker's own count, takes no number from a point" {
  opening = each(
    "I will first rebut them. I will then cover cost and law.",
    "I will first explain our model. I will then make two points: cost and law.",
    "I will first explain our model. First, cost. Second, law.",
  )
  expect linked(opening, ["Model", "Rebuttal", "Point 1", "Point 2"])[1..] == ["Point 1", "Point 2"]
}

test "a conclusion's name can have a number, a tagline or a subject" {
  title =
    each("IV. Conclusions", "My closing statement", "Closing remarks: cost", "Point 3: Conclusions")
  expect linked("First, high cost.", ["{title}\nThe cost is high."]) == ["-"]
}

expect linked("First, jumping.", ["Jumping to conclusions"]) == ["Jumping to conclusions"]

test "a conclusion that shares a word with a promise keeps its subheadings" {
  sections = ["Closing schools", "Closing statement\n## Health"]
  expect linked("First, closing schools. Second, health.", sections) == ["Closing schools", "-"]
}

test "a conclusion under a heading doesn't deliver for it, or take in its other subheadings" {
  expect linked("First, cost.", ["Cost\nSubpoint A\n### Closing remarks"]) == ["-"]
  expect linked("First, cost.", ["Cost\nYes.\n## Closing remarks"]) == ["Cost"]
  expect linked("First, cost.", ["Arguments\n## Summary\nYes.\n## Cost"]) == ["Cost"]
}

test "a summary straight below a heading keeps the link from it, though a closing statement doesn't" {
  expect linked("First, cost.", ["Cost\n## Summary\nYes.\n## Fares"]) == ["-"]
  expect linked("First, cost.", ["Cost\n## Closing statement\nYes.\n## Fares"]) == ["Cost"]
}
