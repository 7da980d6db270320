#!/bin/sh
# Runs the built program, $PROGRAM, on real folders. It starts in an empty folder.
set -eu

mkdir shore
printf abc > shore/a
echo '{"allowance": 2, "bundles": [{"name": "one", "value": 1, "until": "2027-01-09", "files": ["a"]}]}' \
  > shore/catalog.json
"$PROGRAM" index shore
grep -q "$(sha256sum < shore/a | cut -d ' ' -f 1)" shore/index.json
