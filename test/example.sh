#!/bin/sh
# Runs the built program on the examples that README.md shows.
set -eu
example=$(dirname "$0")/../example

cp "$example/pond.level" pond.level
"$PROGRAM" "$example/village.tiles" pond.level > out
echo "pond.level: 14 tiles replaced, 0 not drawn" | diff - out
diff - pond.level <<'END'
room pond at 0 0
.. .. .. .. .. .. ..
.. w7 wN wn wN w9 ..
.. w4 wM L5 wm w6 ..
.. w1 w2 w2 w2 w3 ..
.. .. .. .. .. .. ..
END

# This level is reached through a link, which has to survive the save, as do the file's permissions.
cp "$example/village.level" real.level
chmod 640 real.level
ln -s real.level village.level

code=0
"$PROGRAM" "$example/village.tiles" village.level > out || code=$?
[ "$code" = 1 ]
diff - out <<'END'
village.level:15: room orchard, row 4, column 7: not drawn: wall blocked e s w
village.level: 38 tiles replaced, 1 not drawn
END

diff - real.level <<'END'
// The pond and the path both cross from the green into the orchard.
room green at 0 0
.. .. .. .. .. .. ..
.. .* w7 wn wN wn w8
.. w7 wa wM L5 w5 wM
.. w1 w2 L2 w2 w2 w2
.. .. .. .. .. .. ..
p- p= p_ pT p_ p- p=
.. .. .. p| .. .. ..

room orchard at 7 0
..  .. .. .. .. .. .. ..
wN  w9 .. #< [] #- #9 ..
wm  w6 .. .. .. .. #| ..
w5! w3 .. .* .. .. ## ..
..  .. .. .. .. .. .. ..
p_  p- p= p- p> .. .. ..
..  .. .. .. .. .. .. ..
END

[ -L village.level ]
ls -l real.level | grep -q '^-rw-r-----'
