// Refills every mix of a text's shape, a long margin, a width and a font, for test/linear.sh.

import reflow { Layout }

// A text is its shape's piece, over and over.
pub table Shape | piece: Str {
  words         | "wörd "
  lines         | "a\n"
  quoted_lines  | "> a\n"
  paragraphs    | "> a b\n>\n"
  blank_lines   | ">\r\n"
  one_word      | "é"
  one_gap       | " \t"
}

// A long margin is its filling's piece, over and over, after a `>`.
pub table Filling | piece: Str {
  marks           | ">"
  gaps            | " \u{3000}"
}

pub type Place = prefix | first_indent | hanging_indent
pub type Room = nothing | a_few_words | half_the_text | everything

pub data Mix { shape: Shape, place: Place, filling: Filling, room: Room, char_width: reflow.Width }

pub fn all_mixes() -> List<Mix> {
  var mixes = List<Mix>()
  for shape in Shape.all {
    for place in Place.all {
      for filling in Filling.all {
        for room in Room.all {
          for char_width in [0, 1] { mixes.push(Mix { shape, place, filling, room, char_width }) }
        }
      }
    }
  }

  mixes
}

// Returns how many bytes were read and written.
pub fn Mix.refill(self, count: Int) -> Int {
  text = "a {@shape.piece.repeat(count)} b"
  margin = ">{@filling.piece.repeat(count)}"
  layout = Layout {
    width: match @room {
      :nothing => 0
      :a_few_words => 20
      :half_the_text => text.size / 2
      :everything => Int.max_value()
    },
    prefix: if @place is :prefix { margin } else { "> " },
    first_indent: if @place is :first_indent { margin } else { "" },
    hanging_indent: if @place is :hanging_indent { margin } else { "" },
    justify: true,
  }

  lines = reflow.refill(text, layout, _ => @char_width)
  text.size + margin.size + lines.sum(line => line.size + 1)
}
