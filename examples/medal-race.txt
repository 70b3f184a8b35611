# The top ten of 24 entries sail a medal race, which counts double and can't be discarded.
entries 24
finalists 10
discards 1
weights 1 1 1 1 1 1 2
keep finale
tiebreaks finale

Ana:    1  3  2   8  4  2
Bruno:  4  1  5   3  DNF  4
Chloé:  2  9  1   5  7  10
Dev:    7  2  11  1  9  8
Elin:   3  OCS  9  12  1  9
Femi:   12 7  3   14 11 RDG=9.4
Gus:    5  13 15  2  10 16
Hana:   16 4  8   17 14 5
Ivo:    9  15 DSQ 6  2  18
Jun:    14 6  13  19 17 1
