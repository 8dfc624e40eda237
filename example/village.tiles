// CODE TERRAIN GROUND SHAPE... [rare] [+DECORATION]

// Grass lies under everything else, so it has no edges of its own.
..  grass  walkable  any
.*  grass  walkable  any +flowers

// The outer shores are numbered like a number pad.
~~  water  blocked   sketch
w7  water  blocked   n w
w8  water  blocked   n
wn  water  blocked   n       // with reeds
wN  water  blocked   n       // with pebbles
w9  water  blocked   n e
w4  water  blocked   w
w5  water  blocked   middle
wm  water  blocked   middle  // with ripples
wM  water  blocked   middle  // with a glint
w6  water  blocked   e
w1  water  blocked   s w
w2  water  blocked   s
w3  water  blocked   s e
wa  water  blocked   nw
wb  water  blocked   ne
wc  water  blocked   sw
wd  water  blocked   se
L5  water  blocked   middle +lily
L2  water  blocked   s +lily

::  path   walkable  sketch
p-  path   walkable  n s
p=  path   walkable  n s
p_  path   walkable  n s
p|  path   walkable  e w
p<  path   walkable  n s w
p>  path   walkable  n e s
pT  path   walkable  n se sw

##  wall   blocked   sketch
#-  wall   blocked   n s
#|  wall   blocked   e w
#<  wall   blocked   n s w
#9  wall   blocked   n e sw
[]  wall   walkable  n s     // a gate, which the wall runs into
