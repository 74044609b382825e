// A program that uses the package, as a mail client and as a label printer would.

import reflow { Layout }
import unicode

const mail = """
  > Shall we meet on Thursday? The room on the
  > second floor is free
  > after three.
  >
  > Bring the samples from 東京, if they've come.
  """

const whole_mail = """
  >> Shall we meet on Thursday at three?
  > Yes, if the room
  > is free.
  It is. Please bring:
  - the samples from last week's order
  - a laptop, and run
  this first:

      make  all   install
  """

const address = "> Acme Ltd\n> 12 High Street\n> Leeds\n\nBest,\nPriya"

const ingredients = """
  wheat flour, water, whole milk (12\u{a0}%), sunflower oil, millet, yeast, sea salt,
  vitamin\u{a0}B1
  """

// A proportional font, in printer dots.
table dots(c: Char) -> Int {
  'i' or 'l' or ',' => 3
  ' '               => 4
  'm' or 'w'        => 10
  else              => 7
}

fn print_lines(title: Str, lines: [Text]) { Console.print("{title}\n{lines.join("\n")}\n") }

fn main() {
  quoted = Layout { width: 32, prefix: "> " }
  print_lines("Refilled:", reflow.refill(mail, quoted, unicode.char_width))

  bare = reflow.strip_margins(mail, quoted)
  deeper = Layout { width: 32, prefix: "> > ", justify: true }
  print_lines("Quoted again, and justified:", reflow.wrap(bare, deeper, unicode.char_width))

  reply = reflow.refill_mail(whole_mail, 28, unicode.char_width, as_reply: true)
  print_lines("A whole mail, quoted for a reply:", reply)

  apart = reflow.refill_mail(address, 30, unicode.char_width, as_reply: true, short_limit: 15)
  print_lines("A reply that keeps short lines apart:", apart)

  label = Layout { width: 220, first_indent: "Contains: ", hanging_indent: "    " }
  print_lines("A label that's 220 dots wide:", reflow.wrap(ingredients, label, dots))
}
