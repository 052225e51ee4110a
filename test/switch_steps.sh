#!/bin/sh
# Fails unless the switch runs exactly as many instructions with 4,096 tasks as with 4, however
# many jobs are put aside. A clock can't see one walk up a queue, but this can.
set -eu

if ! command -v valgrind >/dev/null; then
  echo "counting instructions needs valgrind" >"$SKIP_FILE"
  exit 0
fi

work=$(mktemp -d)
trap 'rm -r "$work"' EXIT
stet build bench/one_switch.stet -o "$work/one_switch" >/dev/null

instructions() {
  valgrind -q --tool=callgrind --callgrind-out-file="$work/counts" "$work/one_switch" "$@" &&
    sed -n 's/^summary: //p' "$work/counts"
}

switch_instructions() {
  before=$(instructions "$1" "$2" 0) && after=$(instructions "$1" "$2" 1) && echo $((after - before))
}

small=$(switch_instructions 4 0)
for aside in 0 4096; do
  large=$(switch_instructions 4096 "$aside")
  if [ "$small" -le 0 ] || [ "$large" -ne "$small" ]; then
    echo "a switch takes $small instructions with 4 tasks, but $large with 4,096 and $aside put aside" >&2
    exit 1
  fi
done
