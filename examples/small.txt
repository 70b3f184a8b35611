# Three races have been sailed, and each boat will discard her worst score.
discards 1

Ann: 1 1 3
Bo:  2 2 1
Cy:  3 3 2
Di:  4 4 4
