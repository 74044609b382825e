#!/bin/sh
# Counts the work of each case in test/large.stet and test/large_mail.stet at two sizes. Unlike a
# time, a count is the same on every machine, so the limit can be tight: 32 times the input may take
# 34 times the work.
set -eu

work() {
  report=$(stet eval "$file" --cost "Case.$1.check($2)")
  units=$(echo "$report" | sed -n 's/^ *cost: \([0-9]*\) units of work.*/\1/p')
  if [ -z "$units" ] || ! echo "$report" | grep -q '=> ok$'; then
    echo "$1 didn't pass at size $2: $report" >&2
    return 1
  fi
  echo "$units"
}

for file in test/large.stet test/large_mail.stet; do
  cases=$(stet eval "$file" 'Case.all.map(case => case.name).join(" ")' |
    tr '\n' ' ' | sed -n 's/.*"\([a-z_ ]*\)" *$/\1/p')
  [ -n "$cases" ] || { echo "couldn't list the cases of $file" >&2; exit 1; }

  for case in $cases; do
    small=$(work "$case" 1000)
    large=$(work "$case" 32000)
    echo "$file, $case: $small units of work, and then $large"
    [ "$large" -le $((34 * small)) ] || { echo "$case isn't linear" >&2; exit 1; }
  done
done

# Those cases were picked by hand, so every mix in test/work/mixes.stet is tried too. Some repeat a
# long margin on each line, so the same limit is put on the work for each byte read and written.
count=$(stet eval test/work/mixes.stet 'all_mixes().size' | sed -n 's/.*=> \([0-9]*\)$/\1/p')
[ -n "$count" ] || { echo "couldn't count the mixes" >&2; exit 1; }

for mix in $(seq 0 $((count - 1))); do
  echo "all_mixes()[$mix].refill(100)"
  echo "all_mixes()[$mix].refill(3200)"
done | stet eval test/work/mixes.stet --cost | awk -v count="$count" '
  / => / { call = $1; bytes = $3; if (bytes !~ /^[0-9]+$/) { print; exit } }
  /^ *cost: / {
    if (runs++ % 2 == 0) {
      small = $2 / bytes
    } else if (32 * $2 / bytes > 34 * small) {
      print call " is not linear"
      failed = 1
    }
  }
  END {
    print runs / 2 " of " count " mixes ran"
    exit failed || runs != 2 * count
  }'
