// Times as they're written on the form.

pub fn show(seconds: Int) -> Text { "{seconds / 60}:{(seconds % 60).zero_pad(2)}" }

expect [0, 9, 60, 425].map(show) == ["0:00", "0:09", "1:00", "7:05"]
