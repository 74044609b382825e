// The arguments of `refill_mail` that a test generates, other than the mail.

import reflow
import ./fonts { Font }

pub type LineWidth = Int where 0 <= it <= 30

pub data Settings { width: LineWidth, font: Font, justify: Bool, short_limit: LineWidth }

// Most callers give no limit, so every mail is tried without one too.
pub fn Settings.with_and_without_limit(self) -> List<Settings> {
  [self, Settings { ..self, short_limit: 0 }]
}

// A short line only matters at some limits.
pub fn Settings.at_every_limit(self) -> List<Settings> {
  List.filled_by(16, short_limit => Settings { ..self, short_limit })
}

pub fn Settings.fits(self, text: Str) -> Bool { @font.width(text) <= @width }

pub fn Settings.refill(self, text: Str, as_reply: Bool) -> List<Text> {
  reflow.refill_mail(text, @width, c => @font.char_width(c), @justify, as_reply, @short_limit)
}
