#!/bin/sh
# Adds the package to a new program, as README.md says to, and then releases and runs that program.
set -eu

package=$PWD
program=$(mktemp -d)
trap 'rm -rf "$program"' EXIT
cd "$program"
stet new . tool empty >/dev/null
stet add "$package" local/reflow >/dev/null

cat >src/main.stet <<'STET'
import local/reflow { Layout }

fn main() {
  // A label printer's font, which is only known at run time.
  dots = Env.args().size
  font = Map.of_pairs([('a', dots), ('b', 2 * dots)])
  lines = reflow.wrap("a a b a", Layout { width: 3 }, c => font.get(c) else 1)
  Console.print(lines.join("|"))
}
STET

stet release
printed=$(out/main one)
[ "$printed" = "a a|b|a" ] || { echo "the program printed: $printed" >&2; exit 1; }
