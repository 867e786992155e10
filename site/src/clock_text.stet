// Times as they're written on the form.
import ./timing/bell { Limit }
import ./timing/pace { Pace, Tenths }
import ./timing/protection { Protected }

pub fn show(seconds: Int) -> Text { "{seconds / 60}:{(seconds % 60).zero_pad(2)}" }

pub fn show_tenths(tenths: Int) -> Text {
  if tenths % 10 == 0 { "{tenths / 10}" } else { "{tenths / 10}.{tenths % 10}" }
}

// Reads "3:30", or "3" as minutes. "3.30" is refused, since it could be 3:30 or 3:18.
fn read_seconds(text: Str) -> Int? {
  written = text.trim()
  if written.has(':') { minutes_and_seconds(written) } else { 60 * try whole(written) }
}

pub fn read_limit(text: Str) -> Limit? { Limit.of(try read_seconds(text)) }

pub fn read_protected(text: Str) -> Protected? { Protected.of(try read_seconds(text)) }

// Reads "0:42" or "42" as seconds, with any decimals that a stopwatch gave, to the nearest tenth.
pub fn read_pace(text: Str) -> Pace? {
  (written, decimals) = text.trim().cut('.')
  seconds = try if written.has(':') { minutes_and_seconds(written) } else { whole(written) }
  thousandths = try whole((decimals else "").pad_end(3, '0'))
  Pace { tenths: try Tenths.of(seconds * 10 + (thousandths + 50) / 100) }
}

pub fn minutes_and_seconds(written: Str) -> Int? {
  (minutes, some(digits)) = written.cut(':') else return none
  seconds = try whole(digits)
  if digits.size == 2 and seconds < 60 { 60 * (try whole(minutes)) + seconds } else { none }
}

fn whole(digits: Str) -> Int? {
  if digits.size <= 3 { digits.parse_digits(10) } else { none }
}
