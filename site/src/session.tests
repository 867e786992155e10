// No claim says what a view draws. So this takes the page through random sessions, and compares it
// with a plain model that goes by beats counted by hand.
import random
import test_tabs { BrowserTab, css }
import ./helpers { fates, margin, open_speech, section_rows, stamps }

with test_tabs

data Line { text: Text, beats: Int, is_struck: Bool = false }
data Passage { title: Text, lines: List<Line> }

// `links` has the title of each point's section. The opening's lines promise the points in order.
data Model { passages: List<Passage>, links: List<Text?>, limit: Int, tenths: Int }

const passages: List<Passage> = [
  Passage {
    title: "Opening",
    lines: [
      Line { text: "First, cost.", beats: 5 },
      Line { text: "Second, law.", beats: 6 },
      Line { text: "Third, health.", beats: 5 },
    ],
  },
  Passage {
    title: "Law",
    lines: [
      Line { text: "It is wrong.", beats: 5 },
      Line { text: "No court in the land would back it.", beats: 10 },
    ],
  },
  Passage {
    title: "Cost",
    lines: [Line { text: "It costs £2.5m.", beats: 10 }, Line { text: "We are poor.", beats: 5 }],
  },
  Passage { title: "Jobs", lines: [Line { text: "The mill will shut.", beats: 6 }] },
]

type Step = toggle | link | unlink | swap | reload

fn Model.text(self) -> Text {
  @passages.map(it => "# {it.title}\n{it.lines.map(line => line.text).join(" ")}").join("\n")
}

fn take_step(tab: BrowserTab, edit model: Model, step: Step, edit rng: random.Rng) {
  // There are three points, and three sections after the opening.
  point = rng.below(3)
  section = 1 + rng.below(3)
  match step {
    :toggle => {
      edit lines = model.passages[rng.below(passages.size)].lines
      edit line = lines[rng.below(lines.size)]
      line.is_struck = not line.is_struck
      tab.click(line.text)
    }
    :link => {
      title = model.passages[section].title
      model.links[point] = title
      tab.click("Relink point {point + 1}")
      tab.click(css("[role=menuitemradio]", text: title))
    }
    :unlink => {
      model.links[point] = none
      tab.click("Relink point {point + 1}")
      tab.click("No section delivers it")
    }
    :swap => {
      model.passages.swap(section, section % 3 + 1)
      tab.click("Edit")
      tab.type("Speech", "")
      tab.paste("Speech", model.text())
      tab.click("Adjudicate")
    }
    :reload => tab.reload()
  }
}

fn shown(seconds: Int) -> Text { "{seconds / 60}:{(seconds % 60).zero_pad(2)}" }

// The sample passage has 150 beats.
fn Model.seconds(self, beats: Int) -> Int { beats * @tenths / 1500 }

data Row { title: Text, start: Int, end: Int, stamp: Text, standing: List<Line> }

fn Model.rows(self) -> List<Row> {
  var rows = List<Row>(), beats = 0
  for passage in @passages {
    start = @seconds(beats)
    standing = passage.lines.filter(line => not line.is_struck)
    beats += standing.sum(line => line.beats)
    end = @seconds(beats)
    stamp = if standing.is_empty() {
      "Nothing said"
    } else if end < @limit {
      "Heard"
    } else if start < @limit {
      "Cut short"
    } else {
      "Never reached"
    }

    rows.push(Row { title: passage.title, start, end, stamp, standing })
  }

  rows
}

fn expect_points(tab: BrowserTab, model: Model) {
  rows = model.links.map(title => model.rows().first_where(row => row.title == title))
  expect stamps(tab) == rows.map(row => copy (row?.stamp else "No section"))
  expect fates(tab).size == rows.size
  var promised = 0, heard = 0
  for point, fate in fates(tab) {
    if model.passages[0].lines[point].is_struck {
      expect fate.starts_with("The promise is struck out")
      continue
    }

    promised += 1
    if rows[point]?.stamp == "Heard" { heard += 1 }
    expect fate.starts_with(rows[point].map(row => model.fate(point, row)) else "No headed section")
  }

  expect tab.is_visible("The judge hears {heard} of {promised} in full.") == (promised > 0)
}

fn Model.fate(self, point: Int, row: Row) -> Text {
  promise = @passages[0].lines[point]
  cut: Text = if row.standing.any(line => @seconds(promise.beats + line.beats) < @limit) {
    "Cut {shown(max(0, row.end + 1 - @limit))} to save it."
  } else {
    "No further cut can save it."
  }

  verdict: Text = match row.stamp {
    "Heard" => "ends at {shown(row.end)}."
    "Cut short" => "would end at {shown(row.end)}. {cut}"
    "Never reached" => "would start at {shown(row.start)}. {cut}"
    else => "has no sentence left to say."
  }

  "{row.title} {verdict} Linked by"
}

// This reads Parts B and C, and the chart.
fn expect_sections(tab: BrowserTab, model: Model) {
  rows = model.rows()
  expect section_rows(tab) == rows.map(row => {
    [row.title, row.stamp, shown(row.start), shown(row.end), shown(row.end - row.start)].join(" | ")
  })

  expect tab.count(css(".block")) == rows.count(row => row.start < row.end)
  for position, row in rows {
    numbers =
      [1, 2, 3].filter(number => model.links[number - 1] == row.title).map(number => "{number}")
    marks = if numbers.is_empty() { numbers } else { numbers + [row.stamp] }
    expect tab.texts(css("#section-{position} :is(.ring, .stamp)")) == marks
    if row.start == row.end { continue }
    block = ".block[href='#section-{position}']"
    expect tab.texts(css("{block} :is(.ring, .caption)")) == marks
    expect tab.name_of(css(block))
      == "{row.title}, {shown(row.start)} to {shown(row.end)}, {row.stamp}"
  }
}

fn expect_lines(tab: BrowserTab, model: Model) {
  lines = model.passages.flat_map(passage => passage.lines)
  var times = List<Text>(), beats = 0
  for line in lines {
    times.push(if line.is_struck { "cut" } else { shown(model.seconds(beats)) })
    if not line.is_struck { beats += line.beats }
  }

  if model.seconds(beats) < model.limit { times.push(shown(model.seconds(beats))) }
  expect margin(tab) == times.join(" ")
  saved = lines.sum(line => line.beats) - beats
  expect tab.has_text(css(".cutting"), "saving {shown(model.seconds(saved))}.") == (saved > 0)
}

// A session on the page takes seconds, so these come from a few seeds and not from parameters.
test "every part of the form agrees with a plain model, whatever the coach does" {
  set_time_limit(120s)
  seed = each(0..8)
  var rng = random.new(seed)

  // From one seed to the next, the bell moves from the opening to beyond the end.
  var model = Model {
    passages,
    links: ["Cost", "Law", none],
    limit: 10 + 6 * seed,
    tenths: 1250 + rng.below(250),
  }

  tab = open_speech(shown(model.limit), text: model.text())
  tab.type("Sample passage read in", "{model.tenths / 10}.{model.tenths % 10}")
  var steps: List<Step> = [
    :toggle, :toggle, :toggle, :toggle, :link, :link, :unlink, :swap, :reload,
  ]
  rng.shuffle(edit steps)
  for step in steps {
    take_step(tab, edit model, step, edit rng)
    expect_points(tab, model)
    expect_sections(tab, model)
    expect_lines(tab, model)
  }
}
