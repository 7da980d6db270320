#!/bin/sh
# Makes DIR/shore, with the demo's catalog and made-up files, and an empty DIR/ship.
set -eu

top=${1:?usage: make.sh DIR}
mkdir -p "$top/shore" "$top/ship"
cp "$(dirname "$0")/catalog.json" "$top/shore/"
while read -r path kilobytes; do
  mkdir -p "$(dirname "$top/shore/$path")"
  yes "$path" | head -c "${kilobytes}000" > "$top/shore/$path"
done <<FILES
fonts/serif.ttf 1500
times/jan-8.pdf 1200
post/jan-8.pdf 900
maps/atlantic.png 2500
guides/lisbon.pdf 2000
guides/madeira.pdf 3000
programs/quiz.mp4 3000
programs/whales.mp4 12000
programs/final.mp4 20000
FILES
