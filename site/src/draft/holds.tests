test "a hold begins with Live or POI, and ends with its time" {
  (line, kind, seconds) = each(
    ("[Live rebuttal 1:30]", Kind.live, 90),
    ("[LIVE: their model, 2 minutes]", Kind.live, 120),
    ("[ live—if there’s time...1 s ]", Kind.live, 1),
    ("[Live - 60:00]", Kind.live, 3600),
    ("[POI 10s]", Kind.poi, 10),
    ("[Poi:45\u{a0}SECS]", Kind.poi, 45),
    ("[poi]", Kind.poi, 30),
    ("[POI: take one here.]", Kind.poi, 30),
  )
  expect read(line)?.kind == kind and read(line)?.seconds == seconds
}

test "any length can be written in any of the ways" (seconds: Length) {
  for unit in ["s", "sec", "secs", "second", "seconds"] {
    expect read("[Live {seconds}{unit}]")?.seconds == seconds
  }

  for unit in ["min", "mins", "minute", "minutes"] {
    expect read("[Live {seconds % 60 + 1} {unit}]")?.seconds == 60 * (seconds % 60 + 1)
  }

  expect read("[POI {seconds / 60}:{(seconds % 60).zero_pad(2)}]")?.seconds == seconds
}

test "with any other figures, a line only sets out to be a hold" {
  time = each(
    "1.5 minutes",
    "1 min 30s",
    "0:00",
    "0s",
    "0:75",
    "1:5",
    "60:01",
    "61 min",
    "3601s",
    "1:00:00",
    "10",
    "2m",
    "1 hour",
    "10ss",
    "10s or so",
    "point 2, 10s",
    "½ min",
    "１０s",
    "-10s",
    ".5 min",
    "Q3s",
    "{"9".repeat(18)} min",
    "{"9".repeat(30)}s",
  )
  line = "[{each("Live", "POI")} {time}]"
  expect read(line) is none and kind_named(line) is not none
}

expect read("[Live rebuttal]") is none and kind_named("[Live rebuttal]") == :live

test "any other direction has nothing to do with holds" {
  line =
    each("[Pause 10s]", "[Lively 10s]", "(POI 10s)", "[Take a POI]", "[2 POI]", "[Point]", "[]")
  expect read(line) is none and kind_named(line) is none
}

expect ["1:30", " 2 ", "45s", "0:75", "0", "61", "soon", ""].map(read_length)
  == [90, 120, 45, none, none, none, none, none]
