#!/bin/sh
# Sails the demo's voyage with the built program, $PROGRAM. It starts in an empty folder.
set -eu

sh "$(dirname "$0")/../demo/make.sh" .
"$PROGRAM" index shore
grep -q "$(sha256sum < shore/fonts/serif.ttf | cut -d ' ' -f 1)" shore/index.json

"$PROGRAM" plan shore ship --night 2027-01-07
test -z "$(ls -A ship)"

# Runs three at once on one night. Then checks all the bytes copied so far, and the library.
sail() {
  runs=
  for _ in 1 2 3; do
    "$PROGRAM" run shore ship --night "2027-01-$1" &
    runs="$runs $!"
  done
  for run in $runs; do wait "$run"; done

  copied=$(find ship/.mirror/files ship/.mirror/parts -type f -exec cat {} + | wc -c)
  shown=$(ls ship/library | tr '\n' ' ')
  if [ "$copied" -ne "$2" ] || [ "$shown" != "$3 " ]; then
    echo "night $1: copied $copied bytes, and showing $shown"
    exit 1
  fi

  for file in $(cd ship/library && find . -type f); do
    cmp "ship/library/$file" "shore/${file#./*/}"
  done
}

sail 07 5000000 'post-jan-8 times-jan-8'
sail 08 10000000 'lisbon-guide post-jan-8 times-jan-8'
sail 09 12000000 'lisbon-guide madeira-guide'
sail 10 17000000 'madeira-guide'
sail 11 22000000 'madeira-guide'
sail 12 23100000 'madeira-guide whale-film'

# What's on show keeps its files until a run has taken it out, and then nothing is left on the disk.
"$PROGRAM" clear shore ship --night 2027-01-31
test "$(cat ship/.mirror/files/* | wc -c)" -eq "$(find ship/library -type f -exec cat {} + | wc -c)"
"$PROGRAM" run shore ship --night 2027-01-31
"$PROGRAM" clear shore ship --night 2027-01-31
test "$(find ship -type f | sort)" = "$(printf 'ship/.mirror/%s.json\n' purposes state witness)"
