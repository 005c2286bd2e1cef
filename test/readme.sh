#!/bin/sh
# Runs the first example in README.md as it's shown, and compares what it prints.
set -e

work=$(mktemp -d)
trap 'rm -rf "$work"' EXIT

# Prints the README's blocks that are marked as $1.
blocks() { awk -v mark="\`\`\`$1" '/^```/ { is_inside = ($0 == mark); next } is_inside' README.md; }

blocks sh > "$work/commands"
blocks text > "$work/expected"

# All but the last command only set the example up.
last=$(tail -n 1 "$work/commands")
export TMPDIR="$work"
eval "$(sed '$d' "$work/commands")" > /dev/null

code=0
$last > "$work/printed" || code=$?
diff "$work/expected" "$work/printed"
test "$code" = 1

# The README says that this mends the trace.
sed 's/^10 fire flush$/3 fire flush/' traces/run.trace > "$work/mended"
mv "$work/mended" traces/run.trace
$last > "$work/printed"
test ! -s "$work/printed"
