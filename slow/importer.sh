#!/bin/sh
# Adds the package to a new program, as README.md says to, and then releases and runs that program.
set -eu

package=$PWD
program=$(mktemp -d)
trap 'rm -rf "$program"' EXIT
cd "$program"
stet new . tool empty >/dev/null
stet add "$package" local/reflow >/dev/null

cat >src/main.stet <<'STET'
import local/reflow { Layout }

// Callers don't have to prove anything of their function. For some other character, this one would
// be negative, index out of range, overflow, panic or never return.
fn unprovable(c: Char, dots: Int) -> Int {
  var wanted = c
  while wanted == 'x' { wanted = c }
  if c == 'y' { panic("no glyph") }
  widths: List<Int> = [1, 2, -1]
  if c == ' ' { 1 } else { dots * widths[Int(c) - Int('a')] }
}

fn main() {
  // A label printer's font, which is only known at run time.
  dots = Env.args().size
  font = Map.of_pairs([('a', dots), ('b', 2 * dots)])
  lines = reflow.wrap("a a b a", Layout { width: 3 }, c => font.get(c) else 1)
  Console.print(lines.join("|"))

  Console.print(reflow.wrap("a a b a", Layout { width: 3 }, c => unprovable(c, dots)).join("|"))
  Console.print(reflow.refill("a\na b a", Layout { width: 3 }, c => unprovable(c, dots)).join("|"))
  Console.print(reflow.refill_mail("a\na b a", 3, c => unprovable(c, dots)).join("|"))
}
STET

stet release
printed=$(out/main one)
expected='a a|b|a
a a|b|a
a a|b|a
a a|b|a'
[ "$printed" = "$expected" ] || { echo "the program printed: $printed" >&2; exit 1; }
