#!/bin/sh
# Fixes a sketch of a million cells in 2,500 rooms, with three pictures for each of the 47 shapes.
set -eu

awk 'BEGIN {
  print "~ water blocked sketch"
  print ". grass walkable any"
  split("n e s w ne se sw nw", name)
  for (bits = 0; bits < 256; bits++) {
    shape = ""
    for (i = 1; i <= 8; i++) {
      has[name[i]] = int(bits / 2 ^ (i - 1)) % 2
      if (has[name[i]]) shape = shape " " name[i]
    }
    covered = 0
    for (i = 5; i <= 8; i++)
      if (has[name[i]] && (has[substr(name[i], 1, 1)] || has[substr(name[i], 2, 1)])) covered = 1
    if (!covered)
      for (v = 0; v < 3; v++) print "w" bits "-" v, "water blocked", (bits ? shape : "middle")
  }
}' > tiles

awk 'BEGIN {
  srand(1)
  for (room = 0; room < 2500; room++) {
    print "room r" room, "at", room % 50 * 20 - 500, int(room / 50) * 20 - 500
    for (y = 0; y < 20; y++) {
      row = ""
      for (x = 0; x < 20; x++) row = row (rand() < 0.8 ? "~ " : ". ")
      print row
    }
  }
}' > level

cp tiles plain.tiles
cp level sketch
sketched=$(tr -cd '~' < level | wc -c | tr -d ' ' | sed 's|...$|,&|')
"$PROGRAM" tiles level > out
echo "level: $sketched tiles replaced, 0 not drawn" | diff - out
"$PROGRAM" --check tiles level > out
echo "level: 0 tiles to replace, 0 not drawn" | diff - out

# Now some grass becomes a ford, and some a beach that has just one shore drawn for it. Every other
# shape beside the sand keeps or gets a stand-in, and is listed again by a second run.
cat >> tiles <<'END'
, sand walkable any
= ford walkable any
s water blocked n:sand
water joins ford
END

awk '$1 != "room" { for (i = 1; i <= NF; i++) if ($i == ".") $i = substr(",.,.=", i % 5 + 1, 1) } 1' \
  level > beach
for run in first second; do
  code=0
  "$PROGRAM" tiles beach > $run || code=$?
  [ "$code" = 1 ]
  cp beach $run.level
done

cmp first.level second.level
grep -q ' s ' beach
sed '$s/: [0-9,]* tiles replaced/: 0 tiles replaced/' first | cmp - second
[ "$(grep -cv 'not drawn: water blocked .*:sand' second)" = 1 ]

# The same sketch, with a rare picture beside the three ordinary ones for each shape.
awk '1; $1 ~ /-0$/ { $1 = "R" $1; print $0, "rare" }' plain.tiles > rare.tiles
"$PROGRAM" rare.tiles sketch > out
echo "sketch: $sketched tiles replaced, 0 not drawn" | diff - out
"$PROGRAM" --check rare.tiles sketch > out
echo "sketch: 0 tiles to replace, 0 not drawn" | diff - out

# They get between one in 60 and one in 20 of the water cells, and keep apart across rooms too.
awk '
  $1 == "room" { left = $4; y = $5; next }
  {
    for (i = 1; i <= NF; i++) {
      if ($i != ".") water++
      if ($i !~ /^R/) continue
      count++
      for (dy = -3; dy <= 3; dy++)
        for (dx = -3; dx <= 3; dx++) if ((left + i + dx, y + dy) in rare) near++
      rare[left + i, y] = 1
    }
    y++
  }
  END { exit near || count * 60 < water || count * 20 > water }
' sketch
