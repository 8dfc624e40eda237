#!/bin/sh
# A level that needs no change isn't rewritten, so it keeps its time and its hard links.
set -eu

printf '. grass walkable any\n~ water blocked sketch\nw water blocked middle\n' > tiles
printf 'room a at 0 0\nw w\n' > finished
printf 'room a at 0 0\n. ~\n' > undrawn
printf 'room a at 0 0\n~ ?\n' > mistaken
printf 'room a at 0 0\n~ ~\n' > sketched
touch -t 200101010000 finished undrawn mistaken sketched
touch -t 200201010000 later
mkdir links
ln finished undrawn mistaken sketched links

code=0
"$PROGRAM" tiles finished undrawn mistaken sketched > out 2>&1 || code=$?
[ "$code" = 2 ]

for level in finished undrawn mistaken; do
  [ "$level" -ef "links/$level" ]
  [ "$level" -ot later ]
done

# One that does need a change is replaced whole, and no lock or draft is left beside it.
[ ! sketched -ef links/sketched ]
[ sketched -nt later ]
cmp sketched finished
[ "$(ls -A | tr '\n' ' ')" = "finished later links mistaken out sketched tiles undrawn " ]
