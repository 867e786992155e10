// No claim says what a view draws. So this takes the page through random sessions, and compares it
// with a plain model that goes by beats counted by hand.
import random
import test_tabs { BrowserTab, css }
import ./helpers { fates, margin, open_speech, relink, rooms, section_rows, stamps }

with test_tabs

// A hold has seconds, and no beats. `click` is the step at which a section's button struck it.
data Line {
  text: Text,
  beats: Int = 0,
  seconds: Int = 0,
  is_struck: Bool = false,
  click: Int? = none,
}

data Passage { title: Text, lines: List<Line> }

// `links` has the title of each point's section. The opening's lines promise the points in order.
data Model {
  passages: List<Passage>,
  links: List<Text?>,
  limit: Int,
  tenths: Int,
  protected: Int = 0,
}

const passages: List<Passage> = [
  Passage {
    title: "Opening",
    lines: [
      Line { text: "First, cost.", beats: 5 },
      Line { text: "Second, law.", beats: 6 },
      Line { text: "Third, health.", beats: 5 },
    ],
  },
  Passage {
    title: "Law",
    lines: [
      Line { text: "It is wrong.", beats: 5 },
      Line { text: "No court in the land would back it.", beats: 10 },
    ],
  },
  Passage {
    title: "Cost",
    lines: [Line { text: "It costs £2.5m.", beats: 10 }, Line { text: "We are poor.", beats: 5 }],
  },
  Passage { title: "Jobs", lines: [Line { text: "The mill will shut.", beats: 6 }] },
]

type Step = toggle | toggle_section | link | unlink | swap | reload | add_live | add_poi | retime

fn Line.is_poi(self) -> Bool { @text.starts_with("[POI") }

fn Passage.offer(self) -> Text {
  if @lines.any(line => not line.is_struck) { "Strike section" } else { "Restore section" }
}

fn Model.text(self) -> Text {
  @passages.map(it => "# {it.title}\n{it.lines.map(written).join(" ")}").join("\n")
}

fn written(line: Line) -> Text {
  if line.seconds > 0 { "\n{line.text}\n" } else { line.text }
}

fn take_step(tab: BrowserTab, edit model: Model, step: Step, count: Int, edit rng: random.Rng) {
  // There are three points, and three sections after the opening.
  point = rng.below(3)
  section = 1 + rng.below(3)
  match step {
    :toggle => {
      edit lines = model.passages[rng.below(passages.size)].lines
      edit line = lines[rng.below(lines.size)]
      (line.is_struck, line.click) = (not line.is_struck, none)
      tab.click(line.text)
    }
    :toggle_section => {
      edit passage = model.passages[rng.below(passages.size)]
      is_striking = passage.lines.any(line => not line.is_struck)
      tab.click("{passage.offer()}: {passage.title}")
      latest = passage.lines.filter_map(line => line.click).max()
      for edit line in passage.lines {
        if is_striking {
          if not line.is_struck { (line.is_struck, line.click) = (true, count) }
        } else if latest is none or line.click == latest {
          (line.is_struck, line.click) = (false, none)
        }
      }
    }
    :link => {
      title = model.passages[section].title
      model.links[point] = title
      relink(tab, point + 1, title)
    }
    :unlink => {
      model.links[point] = none
      relink(tab, point + 1, "No section delivers it")
    }
    :swap => {
      model.passages.swap(section, section % 3 + 1)
      tab.click("Edit")
      tab.type("Speech", "")
      tab.paste("Speech", model.text())
      tab.click("Adjudicate")
    }
    :reload => tab.reload()
    :add_live => {
      model.passages[section].lines.push(Line { text: "[Live 1:00]", seconds: 60 })
      tab.click("Add Live hold to {model.passages[section].title}")
    }
    :add_poi => {
      model.passages[point].lines.push(Line { text: "[POI 0:30]", seconds: 30 })
      tab.click("Add POI to {model.passages[point].title}")
    }
    :retime => for edit passage in model.passages {
      for edit line in passage.lines {
        if line.seconds == 0 or rng.below(2) == 0 { continue }
        seconds = 1 + rng.below(20)
        tab.type("Length of {line.text}", shown(seconds))
        tab.press("enter")
        (line.text, line.seconds) =
          (line.text.replace(shown(line.seconds), shown(seconds)), seconds)
      }
    }
  }
}

fn shown(seconds: Int) -> Text { "{seconds / 60}:{(seconds % 60).zero_pad(2)}" }

// The sample passage has 150 beats.
fn Model.seconds(self, lines: [Line]) -> Int {
  lines.sum(line => line.beats) * @tenths / 1500 + lines.sum(line => line.seconds)
}

data Row { title: Text, start: Int, end: Int, stamp: Text, standing: List<Line> }

fn Model.rows(self) -> List<Row> {
  var rows = List<Row>(), said = List<Line>()
  for passage in @passages {
    start = @seconds(said)
    standing = passage.lines.filter(line => not line.is_struck)
    said += standing
    end = @seconds(said)
    stamp = if standing.all(line => line.is_poi()) {
      "Nothing said"
    } else if end < @limit {
      "Heard"
    } else if start < @limit {
      "Cut short"
    } else {
      "Never reached"
    }

    rows.push(Row { title: passage.title, start, end, stamp, standing })
  }

  rows
}

fn expect_points(tab: BrowserTab, model: Model) {
  rows = model.links.map(title => model.rows().first_where(row => row.title == title))
  expect stamps(tab) == rows.map(row => copy (row?.stamp else "No section"))
  expect fates(tab).size == rows.size
  var promised = 0, heard = 0
  for point, fate in fates(tab) {
    if model.passages[0].lines[point].is_struck {
      expect fate.starts_with("The promise is struck out")
      continue
    }

    promised += 1
    if rows[point]?.stamp == "Heard" { heard += 1 }
    expect fate.starts_with(rows[point].map(row => model.fate(point, row)) else "No headed section")
  }

  expect tab.is_visible("The judge hears {heard} of {promised} in full.") == (promised > 0)
}

fn Model.fate(self, point: Int, row: Row) -> Text {
  promise = @passages[0].lines[point]
  cut: Text = if row.standing.any(
    line => not line.is_poi() and @seconds([promise, line]) < @limit
  ) {
    "Cut {shown(max(0, row.end + 1 - @limit))} to save it."
  } else {
    "No further cut can save it."
  }

  verdict: Text = match row.stamp {
    "Heard" => "ends at {shown(row.end)}."
    "Cut short" => "would end at {shown(row.end)}. {cut}"
    "Never reached" => "would start at {shown(row.start)}. {cut}"
    else => "has no sentence left to say."
  }

  "{row.title} {verdict} Linked by"
}

// This reads Parts B and C, and the chart.
fn expect_sections(tab: BrowserTab, model: Model) {
  rows = model.rows()
  expect section_rows(tab) == rows.map(row => {
    [row.title, row.stamp, shown(row.start), shown(row.end), shown(row.end - row.start)].join(" | ")
  })

  scale = max(model.limit, model.seconds(model.passages.flat_map(passage => passage.lines)))
  expect tab.count(css(".block")) == rows.count(row => row.start < row.end)
  for position, row in rows {
    numbers =
      [1, 2, 3].filter(number => model.links[number - 1] == row.title).map(number => "{number}")
    marks = if numbers.is_empty() { numbers } else { numbers + [row.stamp] }
    expect tab.texts(css("#section-{position} :is(.ring, .stamp)")) == marks
    if row.start == row.end { continue }
    block = ".block[href='#section-{position}']"

    // A block that's under 3% of the chart has no room for its legend.
    is_sliver = 100 * (row.end - row.start) < 3 * scale
    expect tab.texts(css("{block} :is(.ring, .caption)")) == marks.filter(_ => not is_sliver)
    expect tab.name_of(css(block))
      == "{row.title}, {shown(row.start)} to {shown(row.end)}, {row.stamp}"
  }
}

fn expect_lines(tab: BrowserTab, model: Model) {
  lines = model.passages.flat_map(passage => passage.lines)
  var times = List<Text>(), said = List<Line>(), flagged = List<Text>()
  for line in lines {
    start = model.seconds(said)
    times.push(if line.is_struck { "cut" } else { shown(start) })
    if line.is_struck { continue }
    said.push(line)
    is_protected = start < model.protected or start >= model.limit - model.protected
    if line.is_poi() and model.protected > 0 and is_protected { flagged.push(shown(start)) }
  }

  if model.seconds(said) < model.limit { times.push(shown(model.seconds(said))) }
  expect margin(tab) == times.join(" ")
  expect tab.texts(css(".heading button")) == model.passages.map(passage => passage.offer())
  expect tab.texts(css(".line:has(.flag) time")) == flagged
  expect tab.count(css(".held")) == said.count(line => line.seconds > 0)
  struck = lines.filter(line => line.is_struck)
  expect tab.has_text(css(".cutting"), "saving {shown(model.seconds(struck))}.")
    == (struck.size > 0)
}

// The stamps of the points that the judge waits for, and that have something to say in this
// passage or after it.
fn Model.later_stamps(self, passage: Int) -> List<Text> {
  var found = List<Text>()
  for row in @rows()[passage..] {
    for point, title in @links {
      is_awaited = title == row.title and not @passages[0].lines[point].is_struck
      if is_awaited and row.stamp != "Nothing said" { found.push(row.stamp) }
    }
  }

  found
}

// This finds each hold's room by trying one length after another.
fn expect_rooms(tab: BrowserTab, model: Model) {
  var expected = List<Text>()
  for passage in 0..model.passages.size {
    for at, line in model.passages[passage].lines {
      if line.seconds == 0 or line.is_struck or model.later_stamps(passage).is_empty() { continue }
      var tried = copy model, room = 0
      loop {
        tried.passages[passage].lines[at].seconds = room + 1
        if tried.later_stamps(passage).any(stamp => stamp != "Heard") { break }
        room += 1
      }

      expected.push(if room == 0 { "No room" } else { "Room for {shown(room)}" })
    }
  }

  expect rooms(tab) == expected
}

fn play(take model: Model, take steps: List<Step>, edit rng: random.Rng) {
  tab = open_speech(shown(model.limit), text: model.text())
  tab.type("Sample passage read in", "{model.tenths / 10}.{model.tenths % 10}")
  tab.type("Protected time", shown(model.protected))
  rng.shuffle(edit steps)
  for count, step in steps {
    take_step(tab, edit model, step, count, edit rng)
    expect_points(tab, model)
    expect_sections(tab, model)
    expect_lines(tab, model)
    expect_rooms(tab, model)
  }
}

// A session on the page takes seconds, so these come from a few seeds and not from parameters.
test "every part of the form agrees with a plain model, whatever the coach does" {
  set_time_limit(120s)
  seed = each(0..8)
  var rng = random.new(seed)

  // From one seed to the next, the bell moves from the opening to beyond the end.
  model = Model {
    passages,
    links: ["Cost", "Law", none],
    limit: 10 + 6 * seed,
    tenths: 1250 + rng.below(250),
  }

  play(model, [:toggle, :toggle, :toggle, :toggle, :link, :link, :unlink, :swap, :reload], edit rng)
}

fn with_holds(limit: Int, protected: Int, edit rng: random.Rng) -> Model {
  var model = Model {
    passages,
    links: ["Cost", "Law", none],
    limit,
    tenths: 1250 + rng.below(250),
    protected,
  }

  model.passages[1].lines.insert(1, Line { text: "[POI here 0:05]", seconds: 5 })
  model.passages[2].lines.insert(0, Line { text: "[Live rebuttal 0:08]", seconds: 8 })
  model.passages[3].lines = [Line { text: "[POI if any 0:03]", seconds: 3 }]
  model
}

test "so does a form with holds and protected time" {
  set_time_limit(120s)
  seed = each(0..6)
  var rng = random.new(seed)
  model = with_holds(35 + 20 * seed, 8 * seed, edit rng)
  steps: List<Step> = [
    :toggle, :toggle, :toggle, :link, :swap, :reload, :add_live, :add_poi, :retime,
  ]
  play(model, steps, edit rng)
}

test "so does a form whose sections are struck and restored" {
  set_time_limit(120s)
  seed = each(0..4)
  var rng = random.new(seed)
  model = with_holds(30 + 10 * seed, 5 * seed, edit rng)
  steps: List<Step> = [:toggle, :toggle, :link, :swap, :reload, :add_poi]
  play(model, steps + List.filled(6, Step.toggle_section), edit rng)
}
