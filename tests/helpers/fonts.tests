// Ways to measure a character.

// A proportional font, in printer dots.
pub table dots(c: Char) -> Int {
  ' '        => 4
  'i' or 'l' => 3
  'm' or 'w' => 10
  else       => 7
}
