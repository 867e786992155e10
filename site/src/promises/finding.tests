import ../draft/layout
import ../picking { pick }

fn promised(draft: Str) -> List<Text> {
  promises(layout.read(draft)).map(promise => promise.wording)
}

test "the usual ways to promise three points" {
  opening = each(
    "First, cost. Second, safety. Finally, fairness.",
    "Firstly cost; secondly safety; and lastly fairness.",
    "First of all, cost. Then I will discuss safety. I'll also cover fairness.",
    "I have three points: cost, safety and fairness.",
    "I have three points: first, cost; second, safety; and third, fairness.",
    "We oppose for three reasons—cost, safety, and fairness.",
    "Our arguments are cost, safety and fairness.",
    "Today I'm going to talk to you about cost, safety and finally fairness.",
    "My first point is cost. My second argument concerns safety. My third and final point is fairness.",
    "I have three. The first is cost, the second is safety and the third is fairness.",
    "I will first examine cost, then I will look at safety, and we shall be discussing fairness.",
    "Contention one is cost. Point 2 is safety, and contention three is fairness.",
    "One, cost. Two, safety. And three, fairness.",
    "I will make three arguments: (1) cost, (2) safety, and (3) fairness.",
    "First, cost. Next, safety. Then, fairness.",
    "I'd like to discuss cost, safety and fairness.",
    "I will cover:\n- cost\n- safety\n- fairness",
  )
  expect promised(opening) == ["Cost", "Safety", "Fairness"]
}

test "a clause keeps its commas and its ands" {
  expect promised("I will show that it is slow, dear and unfair, and that nobody wants it.")
    == ["It is slow, dear and unfair", "Nobody wants it"]
  expect promised("I will cover cost, and health and safety.") == ["Cost", "Health and safety"]
  expect promised("Second, I will cover health and safety.") == ["Health and safety"]
}

test "one “I will” can lead several verbs" {
  expect promised(
    "I'll show you why zoos are cruel, explain how they fail, and prove that parks work."
  ) == ["Why zoos are cruel", "How they fail", "Parks work"]
}

test "what only sounds like a signpost promises nothing" {
  opening = each(
    "",
    "First aid saves lives.",
    "Give them a second chance.",
    "I am the first speaker.",
    "I will never forget it.",
    "I have three points.",
    "I will explain why.",
    "Last year, it rained.",
    "First, they say it is cheap.",
    "Then, it rained.",
    "Their first point is wrong.",
    "We show our passes daily.",
  )
  expect promised(opening) == []
}

test "a teammate's points aren't this speaker's promises" {
  opening = each(
    "I will discuss cost, while my partner will discuss safety.",
    "Our second speaker will cover safety, and I will cover cost.",
    "My partner has two points. First, safety. Second, law. I will discuss cost.",
    "My partner will cover safety. My first point is cost.",
  )
  expect promised(opening) == ["Cost"]
}

test "a mention of a teammate doesn't hide the speaker's own points" {
  opening = each(
    "My partner and I affirm for two reasons. First, cost. Second, law.",
    "My partner has two points: jobs and noise. My first point is cost. My second point is law.",
  )
  expect promised(opening) == ["Cost", "Law"]
}

test "points that the speaker calls their own are found, whatever is said of a teammate" {
  before = each(
    "",
    "My partner will cover jobs. ",
    "My partner has two points: jobs and noise. ",
    "Our second speaker has two arguments. First, jobs. Second, noise. ",
    "My teammate, whom I trust, has two points: jobs and noise. ",
    "My colleague and I oppose for many reasons. ",
    "As our first speaker, ",
    "My partner will cover jobs, and ",
  )
  own = each(
    "I have two main points: cost and law.",
    "I will make two arguments. First, cost. Second, law.",
    "I will discuss cost and law.",
    "My first point is cost. My second point is law.",
    "My own points are cost and law.",
  )
  after = each("", " My partner has two points. First, sleep. Second, roads.")
  expect promised("{before}{own}{after}") == ["Cost", "Law"]
}

test "the case as a whole isn't one of its points, but a rebuttal is" {
  expect promised("I will prove that bans fail. First, cost. Second, law.") == ["Cost", "Law"]
  expect promised("I will rebut them. First, cost.") == ["Rebut them", "Cost"]
  expect promised("I will prove that bans fail.") == ["Bans fail"]
}

test "turning to a point doesn't promise it again" {
  expect promised("I have two points: cost and law. First, the huge cost.") == ["Cost", "Law"]
}

test "only the opening makes promises, however it's headed" {
  expect promised("First, cost.\n# Opening hours\nSecond, law.") == ["Cost"]
  expect promised("# My speech\nHello.\n# Roadmap\nFirst, cost.\n# Cost\nSecond, law.") == ["Cost"]
}

const scraps: List<Text> = [
  "I will ", "show ", "first", "finally ", "my ", "partner ", "two points", "point ", "is ", "and ",
  "that ", "of ", "all ", "été ", ", ", "; ", ": ", "—", ". ", "\n- ",
]

test "any jumble of signposts can be read" (picks: List<u8>) {
  opening = picks.map(drawn => pick(scraps, drawn)).join("")
  expect promised(opening).all(wording => not wording.is_blank())
}

// Sections that promise nothing.
const preambles: List<Text> = [
  "# Ban cars\nHello.",
  "Hook\nThink of it.",
  "Introduction\nHello.",
  "## The cost\nIt is high.",
  "First Proposition\nRoadmap\nWe would ban them.",
  "# Case\n## Model\nWe would ban them.",
]

test "the roadmap ends the opening, whatever comes before it" (picks: List<u8>) {
  before = picks.map(drawn => "{pick(preambles, drawn)}\n").join("")
  roadmap = "# Plan\nI have two points: cost and health.\n"
  speech = layout.read("{before}{roadmap}## Cost\nFirst, fares.\n### Fares\nThey rise.")
  expect promises(speech).map(promise => promise.wording) == ["Cost", "Health"]
  expect speech.sections[speech.opening_size..].map(
    section => (section.title(), Int(section.depth))
  ) == [("Cost", 0), ("Fares", 1)]
}

test "the opening runs on only for a word of a later heading that could deliver the point" {
  later = each("Point 1\nYes.", "The bill\nFares will rise.", "Conclusion: fares\nYes.")
  expect promised("Hello.\n# Fares\nFirst, fares will rise.\n# {later}") == []
}

test "an opening that promises something doesn't run on" {
  expect promised("First, law.\n# Plan\nSecond, cost.\n# Cost\nYes.") == ["Law"]
}

test "an opening that runs on has the promises of all its sections, but not the partner's" {
  rest = "# Plan\nSecond, cost.\n# Cost\nYes."
  expect promised("Hello.\n# Hook\nFirst, law.\n{rest}") == ["Law", "Cost"]
  expect promised("My partner has two points. First, law.\n{rest}") == ["Cost"]
}

test "an announcement that says first, or that a next step follows, is never the whole case" {
  opening = each(
    "I will first discuss cost. I will cover law and jobs.",
    "I will first discuss cost. First, law. Second, jobs.",
    "I will first discuss cost. Next, law. Then, jobs.",
    "I will discuss cost. Then I will make two points: law and jobs.",
    "I will discuss cost. I will then turn to my case. First, law. Second, jobs.",
  )
  expect promised(opening) == ["Cost", "Law", "Jobs"]
}

test "a step that follows another point leaves the whole case out" {
  rest = each(
    "I will cover cost, and then I will cover law.",
    "First, cost. Then I will cover law.",
    "Then we will all pay. First, cost. Second, law.",
  )
  expect promised("I will prove that bans fail. {rest}") == ["Cost", "Law"]
}

test "a next step that only resembles the first is a new point" {
  expect promised("I will first discuss health. I will then cover mental health and jobs.")
    == ["Health", "Mental health", "Jobs"]
  expect promised("I will discuss health. I will then make two points: mental health and jobs.")
    == ["Health", "Mental health", "Jobs"]
  expect promised("I will first discuss mental health. Then, health.")
    == ["Mental health", "Health"]
}

// README.md gives this as a limit.
expect promised("I will discuss cost. Next, health.") == ["Health"]
