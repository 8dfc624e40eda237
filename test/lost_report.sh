#!/bin/sh
# A report that can't be written is never taken for a whole one, whatever the run found.
set -eu

# Every write to /dev/full fails as on a full disk. Not every system has one.
[ -c /dev/full ] || exit 0

printf '. grass walkable any\n~ water blocked sketch\nw water blocked middle\n' > tiles
printf 'room a at 0 0\nw w\n' > finished
printf 'room a at 0 0\n. ~\n' > undrawn
printf 'room a at 0 0\n~ ~\n' > sketched

# Takes a command line, and expects the errors that come on standard input.
loses_report() {
  code=0
  "$PROGRAM" "$@" > /dev/full 2> errors || code=$?
  sed 's/ was lost: .*/ was lost/' errors > lost
  diff - lost
  [ "$code" = 2 ]
}

echo "tilefix: the report on undrawn was lost" | loses_report tiles undrawn
echo "tilefix: the report on sketched was lost" | loses_report --check tiles sketched

# The levels are still corrected.
loses_report tiles finished sketched <<'END'
tilefix: the report on finished was lost
tilefix: the report on sketched was lost
END

cmp sketched finished
