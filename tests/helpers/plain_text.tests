// What the plain versions of `wrap` and `refill_mail` have in common. It's slow, and shares no code
// with the package.

import ./fonts { Font }

pub fn words_of(text: Str) -> List<Text> {
  text.replace("\u{3000}", " ").words().map(word => "{word}")
}

// Adds one space at a time, going round the gaps from the left, until no more will fit.
pub fn plain_justified(margin: Str, words: [Text], width: Int, font: Font) -> Text {
  var padded = copy words, gap = 0
  while words.size > 1 and font.space > 0 and font.width("{margin}{padded.join(" ")} ") <= width {
    padded[gap].add(" ")
    gap = (gap + 1) % (words.size - 1)
  }

  "{margin}{padded.join(" ")}"
}
