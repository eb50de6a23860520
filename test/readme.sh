#!/bin/sh
# Checks that README.md's first handbook, its command and its report are shown as they run.
set -eu
project=$(dirname "$0")/..

sed -n '/^## A first report/,/^## Options/s/^    //p' "$project/README.md" > shown
{
  cat "$project/examples/short.txt"
  echo 'tmp/main examples/short.txt'
  "$PROGRAM" "$project/examples/short.txt"
} | grep . > actual
diff shown actual
