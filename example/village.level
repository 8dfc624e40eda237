// The pond and the path both cross from the green into the orchard.
room green at 0 0
.. .. .. .. .. .. ..
.. .* ~~ ~~ ~~ ~~ ~~
.. ~~ ~~ ~~ L5 ~~ ~~
.. ~~ ~~ L5 ~~ ~~ ~~
.. .. .. .. .. .. ..
:: :: :: :: :: :: ::
.. .. .. :: .. .. ..

room orchard at 7 0
..  .. .. .. .. .. .. ..
~~  ~~ .. ## [] ## ## ..
~~  ~~ .. .. .. .. ## ..
w5! ~~ .. .* .. .. ## ..
..  .. .. .. .. .. .. ..
::  :: :: :: :: .. .. ..
..  .. .. .. .. .. .. ..
