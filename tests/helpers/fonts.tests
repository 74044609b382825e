// Ways to measure a character.

// A proportional font, in printer dots.
pub table dots(c: Char) -> Int {
  ' '        => 4
  'i' or 'l' => 3
  'm' or 'w' => 10
  else       => 7
}

pub type Small = Int where 0 <= it <= 3

// A font to generate. Any of its characters may have no width.
pub data Font { letter: Small, space: Small, other: Small }

pub fn Font.char_width(self, c: Char) -> Int {
  if c == 'a' { @letter } else if c == ' ' { @space } else { @other }
}

pub fn Font.width(self, text: Str) -> Int { text.char_list().sum(c => @char_width(c)) }
