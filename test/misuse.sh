#!/bin/sh
# The proofs count the handles that have been given out and not released. That's the number that a
# program really has only if it can't copy, lose or forge one, so each of those mustn't compile.
# A task that's stopped loses its handles all the same (tests/stops.tests).
set -eu

mkdir -p tmp
file=tmp/misuse.stet
trap 'rm -f "$file"' EXIT

# Checks a main that has a forest and a handle, followed by these lines.
check() {
  {
    echo 'import ../treecount { Forest, Handle, History }'
    echo 'fn main() {'
    printf '  %s\n' 'var forest = Forest<Int>.new()' 'handle = forest.plant(1)' "$@"
    echo '}'
  } > "$file"
  stet check "$file" 2>&1
}

refused() {
  code=$1
  shift
  if report=$(check "$@") || ! echo "$report" | grep -q "error: $code:"; then
    printf 'expected the error %s for: %s\n%s\n' "$code" "$*" "$report"
    exit 1
  fi
}

check '_ = forest.release(handle)'

refused not-finished '_ = forest.get(handle.node)'
refused use-after-move '_ = forest.release(handle)' '_ = forest.release(handle)'
refused private-field '_ = forest.release(Handle { node: handle.node })' '_ = forest.release(handle)'
refused not-yours 'Handle { node } = take handle' '_ = forest.get(node)'
refused unmet-trait 'var twin = copy forest' '_ = twin.release(handle)'
refused unmet-trait 'var outer = Forest<Handle<Int>>.new()' '_ = outer.release(outer.plant(handle))'

# Nor may a history be copied or lost, since it has handles.
start='_ = forest.release(handle); var history = History.new(forest, 1)'
close='_ = history.close(edit forest)'
check "$start" 'history.end_step()' "$close"

refused not-finished "$start" 'history.end_step()'
refused not-finished "$start" '_ = history.undo(edit forest)' "$close"
refused use-after-move "$start" "$close" "$close"
refused unmet-trait "$start" 'twin = copy history' '_ = twin.close(edit forest)' "$close"
refused unmet-trait "$start" 'var outer = Forest<History<Int>>.new()' '_ = outer.release(outer.plant(history))'
