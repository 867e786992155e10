import random
import ../picking { pick }
import ../promises/finding
import ./helpers { Pick, Scraps, jumble }

// Each section as "Title: sentence | sentence".
fn outline(draft: Str) -> List<Text> {
  speech = read(draft)
  speech.sections.map(section => {
    texts = speech.sentences[section.from..section.to].map(sentence => sentence.text())
    "{section.title()}: {texts.join(" | ")}"
  })
}

expect outline("") == ["Opening: "]

test "a heading is known however it's written" {
  heading = each("# Cost", "### Cost", "**Cost**", "Cost", "Cost:", "  Cost\t")
  gap = each("\n", "\n\n", "\r\n", "\n---\n")
  expect outline("Hello.{gap}{heading}{gap}It is dear. We are poor.")
    == ["Opening: Hello.", "Cost: It is dear. | We are poor."]
}

test "a heading can be long if it has a label" {
  heading = "Argument 2: the ban will cost far more than our schools can pay"
  expect outline("Hello.\n{heading}\nIt is dear.") == ["Opening: Hello.", "{heading}: It is dear."]
}

test "a label that runs into its paragraph is a heading" {
  (written, title) =
    each(("Contention 2:", "Contention 2"), ("Rebuttal:", "Rebuttal"), ("**Cost:**", "Cost"))
  expect outline("Hello.\n{written} Is it dear? Yes.")
    == ["Opening: Hello.", "{title}: Is it dear? | Yes."]
}

test "a colon in a sentence, or in a roadmap, doesn't make a heading" {
  expect outline("Remember: we pay.\nPoint one: cost.\nPoint two: law.")
    == ["Opening: Remember: we pay. | Point one: cost. | Point two: law."]
}

test "two headings together head one section" {
  expect outline("Hello.\n\nPOINT TWO\nCost\nIt is dear.")
    == ["Opening: Hello.", "POINT TWO · Cost: It is dear."]
}

test "a heading keeps its text past a tagline, or a label that runs into the paragraph" {
  (written, title) = each(
    ("Point 1: Cost\nCars are dear\n", "Point 1: Cost · Cars are dear"),
    ("# Point two\n# Cost\n", "Point two · Cost"),
    ("# Cost\n**Claim:** ", "Cost · Claim"),
  )
  expect outline("Hello.\n{written}It is dear.") == ["Opening: Hello.", "{title}: It is dear."]
}

// Each heading after the first section, with a dash for each heading that it comes under.
fn nesting(draft: Str) -> Text {
  read(draft).sections[1..].map(it => "{"-".repeat(it.depth)}{it.title()}").join(", ")
}

test "a subheading is known by its label or its marks" {
  (written, expected) = each(
    ("Law|Subpoint A|**sub-POINT B**|Jobs", "Law, -Subpoint A, -sub-POINT B, Jobs"),
    ("Law|## Fines|# Jobs|Pay", "Law, -Fines, Jobs, Pay"),
    ("## Law|#### Fines|### Jail|## Jobs", "Law, -Fines, -Jail, Jobs"),
    ("## Law|Subpoint A|## Jobs", "Law, -Subpoint A, Jobs"),
    ("Law|Subpoint A|## Fines|Subpoint B", "Law, -Subpoint A, --Fines, -Subpoint B"),
    ("# Case|## Law|## Subpoint A|## Jobs", "Case, -Law, --Subpoint A, -Jobs"),
    ("Law|My subpoint", "Law, My subpoint"),
  )
  expect nesting("Hello.\n{written.replace("|", "\nYes.\n")}\nYes.") == expected
}

test "a label comes under the nearest heading that isn't one" {
  (written, expected) = each(
    ("Law|Claim|Links:|**IMPACT**|Jobs", "Law, -Claim, -Links, -IMPACT, Jobs"),
    ("## Law|### Fines|Claim|### Jail|## Jobs", "Law, -Fines, --Claim, -Jail, Jobs"),
    ("Law|Sub point A|Claim|Subpoint B", "Law, -Sub point A, --Claim, -Subpoint B"),
    ("Law|Claim|## Fines|Impact", "Law, -Claim, --Fines, ---Impact"),
    ("Law|# Claim|Impact", "Law, Claim, -Impact"),
    ("Law|The impact|Impact on jobs", "Law, The impact, Impact on jobs"),
  )
  expect nesting("Hello.\n{written.replace("|", "\nYes.\n")}\nYes.") == expected
}

test "the opening takes in no subheadings" {
  expect nesting("# Ban cars\nHello.\nClaim:\nYes.\nImpact:\nYes.") == "Claim, Impact"
  expect nesting("# Ban cars\nHello.\nSubpoint A\nYes.\nSubpoint B\nYes.")
    == "Subpoint A, Subpoint B"
  expect nesting("Hello.\n# Roadmap\nYes.\n## Law\nYes.\n### Fines\nYes.") == "Roadmap, Law, -Fines"
  expect outline("# Ban cars\n## My case\nHello.") == ["Ban cars · My case: Hello."]
}

test "a subheading stays one with no text between it and the next heading or the last" {
  (written, expected) = each(
    ("Law\nSubpoint A: Fines", "Law, -Subpoint A: Fines"),
    ("## Law\n### Fines", "Law, -Fines"),
    ("Law\nSubpoint A\nFines", "Law, -Subpoint A · Fines"),
    ("Law\nSubpoint A: Fines\nJobs", "Law, -Subpoint A: Fines, Jobs"),
    ("Law\n## Fines\nJobs", "Law, -Fines, Jobs"),
    ("Law\nSub point A\nFines", "Law, -Sub point A · Fines"),
    ("## Law\nClaim:", "Law, -Claim"),
    ("Law\nNo.\nImpact:\nPoint 2", "Law, -Impact, Point 2"),
    ("Law\nNo.\nImpact:\n# Jobs", "Law, -Impact, Jobs"),
  )
  expect nesting("Hello.\n{written}\nYes.") == expected
}

test "short lines that are spoken aren't headings" {
  line = each("Who pays?", "Good evening everyone", "Consider this:", "**We pay.**", "#MeToo won.")
  expect outline("Hello.\n\n{line}\n\nI beg to propose")
    == ["Opening: Hello. | {line} | I beg to propose"]
}

test "a short line that leads into a list isn't a heading" {
  expect outline("Hello. I have:\n- One.") == ["Opening: Hello. | I have: | One."]
  expect outline("I will cover:\n- One.") == ["Opening: I will cover: | One."]
}

test "lines that a PDF wrapped are joined again" {
  expect outline(
    "We asked the head of\nHighfield School whether\nMonday suited.\nShe told us\nit did."
  )
    == [
      "Opening: We asked the head of Highfield School whether Monday suited. | She told us it did.",
    ]
}

test "a list is spoken, and the headings that repeat it aren't" {
  list = each("1. Cost\n2. Safety", "1) Cost\n\n2) Safety", "- Cost\n•\tSafety", "Cost\nSafety")
  draft = "I have two points:\n{list}\n\n1. Cost\nIt is dear.\n\n2. Safety\nIt is risky."
  expect outline(draft) == [
    "Opening: I have two points: | Cost | Safety",
    "1. Cost: It is dear.",
    "2. Safety: It is risky.",
  ]
  expect read(draft).sentences.map(sentence => sentence.setting)
    == [:paragraph, :item, :item, :paragraph, :paragraph]
}

test "every bullet is read as • is, whatever is around it" (above: List<Pick>, below: List<Pick>) {
  bullet = each("-", "–", "—", "○", "◦", "▪", "■") + each("", " ")
  draft = "{jumble(above)}\n• Adam Smith\n{jumble(below)}\n• fares"
  expect read(draft.replace("• ", bullet)) == read(draft)
}

test "a minus or a double dash isn't a bullet" {
  line = each("-5 degrees", "–£2m is lost.", "-.5 is less.", "--so it is.")
  expect outline("Hello.\n\n{line}\nYes.") == ["Opening: Hello. | {line} | Yes."]
}

expect outline("It fell to\n-5 degrees.") == ["Opening: It fell to -5 degrees."]
expect outline("- 5 cars\n—6 buses") == ["Opening: 5 cars | 6 buses"]

const fragments: List<Text> = [
  "Zed", "zed", " ", " ", "\n", "\n\n", ".", ":", "# ", "**", "1. ", "2. ", "- ", "”", "?",
]

test "every word of a draft ends up in a sentence or a heading" (picks: List<u8>) {
  draft = picks.map(drawn => pick(fragments, drawn)).join("")
  expect outline(draft).join("").lower_ascii().count("zed") == draft.lower_ascii().count("zed")
}

test "any text at all can be read" (draft: Text) {
  expect read(draft).sentences.all(sentence => sentence.beats() > 0 or sentence.is_hold())
}

test "a stage direction lies within one pair of brackets, and if round, doesn't end like a sentence" {
  direction =
    each("(pause)", " [Look up] ", "(wait (briefly))", "[Stop. Smile]", "[3]", "[—]", "[Why? ]")
  expect read(direction).directions.map(it => it.text) == [direction.trim()]
  other = each("(I mean it.)", "(“No!”)", "(a) or (b)", "[Up] [Down]", "(pause]", "So (pause)", "(")
  expect read(other).directions == []
}

// Every time and stamp follows from the sentences and the sections.
test "a draft is read just the same without its stage directions" (picks: List<Pick>) {
  directed = read(jumble(picks))
  plain = read(jumble(picks.filter(it => not it.is_direction)))
  expect directed.sections == plain.sections and directed.opening_size == plain.opening_size
  expect directed.sentences == plain.sentences
  expect directed.directions.size == picks.count(it => it.is_direction)
}

// A source could be cited at each ^, and a footnote's raised number could stand at each ~.
const citable_lines: List<Text> = [
  "",
  "Cost",
  "# Law",
  "First^,~ cost^.~ Second,~ law^.~",
  "I have two points:~ cost^ and law^.~",
  "Rebuttal: It is not^.~",
  "Fares^ rose^.~",
  "She said “No.”~ Why^?~",
  "In 2019^,~ 67%^ paid £2 million^.~",
  "- Tax rose^.~",
  "We asked^ the head of",
]

const source_marks: List<Text> = ["", "", "[3]", " [3]", "[1][12]", " [1, 2]", "[4–6]", "¹²"]

test "a draft is read and timed just the same without its sources' marks" (
  picks: List<u8>,
  seed: u32,
) {
  var rng = random.new(Int(seed)), cited = "", plain = ""
  for c in picks.map(drawn => pick(citable_lines, drawn)).join("\n").chars {
    if c is '^' | '~' {
      cited.add(source_marks[rng.below(source_marks.size - if c == '^' { 1 } else { 0 })])
    } else {
      cited.push_char(c)
      plain.push_char(c)
    }
  }

  (found, expected) = (read(cited), read(plain))
  expect found.sections == expected.sections
  expect found.sentences.map(it => it.beats()) == expected.sentences.map(it => it.beats())
  expect finding.promises(found) == finding.promises(expected)
}

// A full stop or a named source could stand at each ^.
const endable_lines: List<Text> = [
  "",
  "Cost",
  "## Law",
  "Fares rose^",
  "It is so. Fares rose^",
  "**Fares rose^**",
  "**Impact:** Fares rose^",
  "Rebuttal: It is not^",
  "- Tax rose^",
  "1. Tax rose^",
  "We asked the head of",
]

const named_sources: List<Text> = [
  "(Smith, 2020)",
  "(WHO 1999a)",
  "(van Dijk et al., 2020, p. 4)",
  "(Li & Fox, 2020)[3]",
]

test "a named source ends a line just as a full stop does" (picks: List<u8>, cited: u8) {
  source = pick(named_sources, cited)
  draft = picks.map(drawn => pick(endable_lines, drawn)).join("\n")
  expect read(draft.replace("^", " {source}")).sections == read(draft.replace("^", ".")).sections
}

test "a heading can end in brackets that aren't a source" {
  note =
    each("2020", "March 2020", "Since 2020", "2019, 2020", "Smith", "Smith, 20", "The 2020 rise")
  expect nesting("Hello.\nCost ({note})\nYes.") == "Cost ({note})"
}

expect nesting("Hello.\n# Cost (Smith, 2020)\nYes.") == "Cost (Smith, 2020)"
expect read("It is so.\n(Smith, 2020)").directions.map(it => it.text) == ["(Smith, 2020)"]

expect outline("Fares rose (Smith, 2020)\nand fell.")
  == ["Opening: Fares rose (Smith, 2020) and fell."]

fn said(draft: Str) -> List<(Text?, Size)> {
  read(draft).sentences.flat_map(it => it.phrases.map(phrase => (phrase.spoken, phrase.beats)))
}

test "a number is said the same with spaces as with commas, and keeps them" (
  thousands: u32,
  rest: u8,
) {
  number = ((Int(thousands) + 1) * 1000 + Int(rest)).with_commas()
  for space in [" ", "\u{a0}", "\u{2009}", "\u{202f}"] {
    for form in [
      "_ men.", "In 2019 _.", "(US$_.50)!", "It is -_°C.", "So—_–_ km, 5.", "A £_-a-year job.",
    ] {
      spaced = form.replace("_", number.replace(",", space))
      expect said(spaced) == said(form.replace("_", number))
      expect outline(spaced) == ["Opening: {spaced}"]
    }
  }
}

test "figures that only stand side by side stay apart" {
  figures = each(
    "2019 500",
    "2019\u{a0}500",
    "12 50",
    "12 5000",
    "12  500",
    "12\t500",
    "12 \u{a0}500",
    "12, 500",
    "2.5 500",
    "10:30 500",
    "1,000 500",
    "5 100,000",
    "2019-21 500",
    "Covid-19 500",
  )
  expect said("In {figures} pupils left.").count(it => it.0 is not none) == 2
}

test "of two headings together, the upper is unwritten just if they name different promises" {
  (written, expected) = each(
    ("Cost\nWho pays\nHealth|", "Cost · Who pays, Health"),
    ("**Cost**\n[Pause.]\n**Health:** It is so.", "Cost, Health"),
    ("Cost\nHealth", "Cost, Health"),
    ("Cost\nI beg to propose", "Cost"),
    ("Cost\nThe cost of fares|", "Cost · The cost of fares"),
    ("Cost\nWhat schools pay|", "Cost · What schools pay"),
    ("Safety\nHealth|", "Safety · Health"),
    ("Cost\n## Health|", "Cost, Health"),
    ("Cost\nImpact|", "Cost, Impact"),
    ("Cost and health\n## Cost|## Health|", "Cost and health, -Cost, -Health"),
    ("Health\n## Cost to hospitals|Cost|", "Health, -Cost to hospitals, Cost"),
    ("Cost|Evidence:\nThe cost of fares|", "Cost, -Evidence · The cost of fares"),
    ("Cost|Evidence:\nHealth|", "Cost, -Evidence, Health"),
  )
  opening = "First, school cost. Second, school health. Third, impact."
  expect nesting("{opening}\n{written.replace("|", "\nYes.\n")}") == expected
}

test "a continuation repeats a title and adds one word" {
  (written, expected) = each(
    ("## Law|Claim|# Law cont'd|## Jobs", "Law, -Claim, -Law cont'd, Jobs"),
    ("Law|law (cont’d.)|LAW, CONTINUED.", "Law, -law (cont’d.), -LAW, CONTINUED."),
    ("Law|## Fines|Fines continued", "Law, -Fines, --Fines continued"),
    ("Law|Jobs|Law (continued)", "Law, Jobs, Law (continued)"),
    (
      "Law|Law continued again|The law (continued)",
      "Law, Law continued again, The law (continued)",
    ),
    ("Bullying|Bullying continued.", "Bullying"),
  )
  expect nesting("Hello.\n{written.replace("|", "\nYes.\n")}\nYes.") == expected
}

test "a roadmap that's the last line isn't taken for a promised heading" {
  expect outline("Cost\nI will cover cost and health") == ["Cost: I will cover cost and health"]
}

test "a hold stays in its section, and comes before a sentence that it's in" {
  expect outline("Hi. We paid\n[POI]\ntwice. We will\n[Live rebuttal 20s]\npay.\n[POI]\nLaw\nNo.")
    == [
      "Opening: Hi. | [POI] | We paid twice. | [Live rebuttal 20s] | We will pay. | [POI]",
      "Law: No.",
    ]
}

test "a heading with a hold under it isn't joined to the next, and is otherwise read as it was" {
  (written, expected) = each(
    ("Rebuttal|Cost\nYes.", "Rebuttal, Cost"),
    ("Point two|Cost\nWho pays\nYes.", "Point two, Cost · Who pays"),
    ("Cost|Evidence\nYes.", "Cost, -Evidence"),
    ("Cost|## Health\nYes.", "Cost, Health"),
    ("Cost|Health", "Cost, Health"),
    ("Rebuttal|Evidence\nHealth\nYes.", "Rebuttal, -Evidence, Health"),
  )
  hold = each("[Live 10s]", "[POI]")
  expect nesting("First, cost. Second, health.\n{written.replace("|", "\n{hold}\n")}") == expected
}

test "a hold above the opening doesn't hide the promises, and makes none" {
  above = each("[POI]\n# Ban cars\n# My case", "# Ban cars\n[Live: first, law, 10s]\n# My case")
  speech = read("{above}\nFirst, cost.\n[Live: I will cover jobs, 10s]\n# Point 1\nYes.")
  expect finding.promises(speech).map(promise => promise.wording) == ["Cost"]
  expect speech.sections.size == 3 and speech.opening_size == 2
}

test "holds change no sentence, and take no heading away" (drawn: Scraps) {
  held = read(jumble(drawn))
  plain = read(jumble(drawn.filter(scrap => scrap is not :hold(_))))
  expect held.sentences.filter(it => not it.is_hold()) == plain.sentences
  expect held.sentences.count(it => it.is_hold()) == drawn.count(scrap => scrap is :hold(_))
  expect held.sections.filter_map(it => it.heading?.title).join(" · ")
    == plain.sections.filter_map(it => it.heading?.title).join(" · ")
}

test "Point, Argument or Contention runs into a paragraph only with a number or a letter" {
  noun = each("Point", "ARGUMENT", "Contention")
  for mark in ["2", "#2", "2a", "two", "Six", "second", "IV", "B", "(b)"] {
    expect nesting("Hello.\n{noun} {mark}: It is so.") == "{noun} {mark}"
  }

  for rest in [
    "taken: it is so.",
    "made: pupils who live in the hills must walk to\nLondon.",
    "made: pupils who live in the hills must reach North\nLondon.",
    "over. They must reach North\nLondon.",
  ] {
    expect nesting("Hello.\n{noun} {rest}") == ""
  }
}

expect nesting("Hello.\nPoint taken:\nPupils walk.") == ""

expect nesting("Hello.\nArgument from cost\nYes.\nArgument summary:\nYes.")
  == "Argument from cost, Argument summary"

test "under a heading with its own line, only some bold words still make a heading" {
  (bold, expected) = each(
    ("Impact", "Cost, -Impact"),
    ("Subpoint A", "Cost, -Subpoint A"),
    ("Point 2", "Cost, Point 2"),
    ("Argument B – health", "Cost, Argument B – health"),
    ("My second point", "Cost, My second point"),
    ("2. Health", "Cost, 2. Health"),
    ("Rebuttal", "Cost, Rebuttal"),
    ("Closing remarks", "Cost, Closing remarks"),
    ("Health", "Cost"),
    ("Cost (continued)", "Cost"),
  )
  expect nesting(
    "{each("Hello.", "First, cost. Second, health.")}\nCost\nYes.\n**{bold}:** It is so."
  ) == expected
}

test "run-in arguments keep their headings under any heading that isn't an argument's" {
  above = each("", "Introduction\nHi.", "Rebuttal\nNo.", "# My case\nHi.", "Our model\nIt is free.")
  below = each("", "Evidence:\nYes.", "## Detail\nYes.")
  title = each("", "# Ban cars\n")
  arguments = "**Cost:** Up. Up.\n{below}\n**Health:** Bad. Bad.\nConclusion\nVote."
  speech = read("{title}First, cost. Second, health.\n{above}\n{arguments}")
  expect speech.sections.filter(it => it.depth == 0).map(it => it.title()).last_items(3)
    == ["Cost", "Health", "Conclusion"]
}

test "bold words in a draft of mixed headings go by the heading above them" {
  (written, expected) = each(
    ("Rebuttal|**Note:** No.|Cost|Health|", "Rebuttal, Cost, Health"),
    ("Rebuttal|**Cost:** Up.|Health|**Note:** No.", "Rebuttal, Cost, Health"),
    ("Money|**Note:** No.|Lungs|**Health is key:** So.", "Money, Lungs"),
    ("# Case\n## Cost|**Note:** No.|## Health|**Note:** No.", "Case, -Cost, -Health"),
    ("Cost|**Point 2:** So.|**Law:** So.", "Cost, Point 2, Law"),
    ("**Cost:** Up.|Conclusion|**Health:** Bad.", "Cost, Conclusion"),
    ("Cost|Health|**Cost (continued):** Up.", "Cost, Health, Cost (continued)"),
    ("Cost\n**Health:** Bad.|Health|", "Cost, Health"),
    ("Cost\n**Health:** Bad.", "Cost, Health"),
    ("Rebuttal|**Note:** No.", "Rebuttal, Note"),
  )
  expect nesting("First, cost. Second, health.\n{written.replace("|", "\nYes.\n")}") == expected
}

const emphases: List<(Text, Text)> = [
  ("", ""), ("*", "*"), ("**", "**"), ("***", "***"), ("_", "_"), ("__", "__"), ("___", "___"),
  ("**_", "_**"), ("_*", "*_"), ("**", " **"),
]

test "a draft is read just the same whatever its holds and directions are wrapped in" (
  picks: List<Pick>,
  drawn: Scraps,
  seed: u32,
) {
  var rng = random.new(Int(seed)), wrapped = List<Text>()
  plain = "{jumble(drawn)}\n{jumble(picks)}"
  for line in plain.lines() {
    is_bracketed = line.trim().first_bytes(1) is "[" | "(" and line != "(It is so.)"
    (open, close) = emphases[if is_bracketed { rng.below(emphases.size) } else { 0 }]
    wrapped.push("{open}{line.trim()}{close}")
  }

  expect read(wrapped.join("\n")) == read(plain)
}

test "emphasis makes no direction of a line that isn't one, or that it doesn't wrap" {
  line =
    each("*(I mean it.)*", "**[Pause]*", "*[Pause]_", "****[Pause]****", "* [Pause]", "*[Up]* now")
  expect read(line).directions == []
}

test "a number and a stop mark an item only if it's 1, or has a neighbor that isn't a heading's" {
  (written, expected) = each(
    ("1. Yes.", "Yes."),
    ("2. Yes.", "2. | Yes."),
    ("2) Yes.", "Yes."),
    ("3. Yes.\n\nSo.\n\n2. No.", "Yes. | So. | No."),
    ("2. Yes.\n2. No.", "2. | Yes. | 2. | No."),
    ("1) Yes.\n2. No.", "Yes. | 2. | No."),
    ("3. Yes.\n\n2. Cost\nNo.", "3. | Yes."),
    ("10. Yes.\n\n11. Cost\nNo.", "10. | Yes."),
    ("2. Yes.\n3. No", "Yes. | No"),
    ("2. Yes\n\n3. No", "Yes | No"),
  )
  expect outline("Hello.\n{written}")[0] == "Opening: Hello. | {expected}"
}

const labels: List<Text> = [
  "Claim", "Warrant", "Evidence", "Example", "Explanation", "Analysis", "Mechanism", "Link",
  "Impact",
]

test "every label is read as any other is, however it's written and whatever is around it" (
  above: Scraps,
  below: Scraps,
  form: u8,
) {
  written = pick(["_", "_:", "_s", "_s:", "**_**", "_ :", "\n_\n"], form)
  draft = "{jumble(above)}\n{written}\n{jumble(below)}".replace("Evidence", "_")
  expected = outline(draft.replace("_", "Warrant"))
  for label in labels {
    for word in [label, label.upper_ascii()] {
      expect outline(draft.replace("_", word)).map(it => it.replace(word, "Warrant")) == expected
    }
  }
}
