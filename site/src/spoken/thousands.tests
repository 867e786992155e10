import ../draft/helpers { outline }
import ../draft/layout { read }

fn said(draft: Str) -> List<(Text?, Size)> {
  read(draft).sentences.flat_map(it => it.phrases.map(phrase => (phrase.spoken, phrase.beats)))
}

test "a number is said the same with spaces as with commas, and keeps them" (
  thousands: u32,
  rest: u8,
) {
  number = ((Int(thousands) + 1) * 1000 + Int(rest)).with_commas()
  for space in [" ", "\u{a0}", "\u{2009}", "\u{202f}"] {
    for form in [
      "_ men.", "In 2019 _.", "(US$_.50)!", "It is -_°C.", "So—_–_ km, 5.", "A £_-a-year job.",
    ] {
      spaced = form.replace("_", number.replace(",", space))
      expect said(spaced) == said(form.replace("_", number))
      expect outline(spaced) == ["Opening: {spaced}"]
    }
  }
}

test "figures that only stand side by side stay apart" {
  figures = each(
    "2019 500",
    "2019\u{a0}500",
    "12 50",
    "12 5000",
    "12  500",
    "12\t500",
    "12 \u{a0}500",
    "12, 500",
    "2.5 500",
    "10:30 500",
    "1,000 500",
    "5 100,000",
    "2019-21 500",
    "Covid-19 500",
  )
  expect said("In {figures} pupils left.").count(it => it.0 is not none) == 2
}
