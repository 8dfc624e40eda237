room pond at 0 0
.. .. .. .. .. .. ..
.. ~~ ~~ ~~ ~~ ~~ ..
.. ~~ ~~ L5 ~~ ~~ ..
.. ~~ ~~ ~~ ~~ ~~ ..
.. .. .. .. .. .. ..
