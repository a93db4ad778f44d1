Sets: Hawks 0, Owls 0
Set 1: Hawks 1, Owls 1 (playing to 25)
Next server: Hawks 2

Hawks, serving
  +----- net -----+
  |  5    4    3  |
  |  6    9L   2  |
  +---------------+
  Libero 9 is in for 1
  A libero may now serve only for 1
  Timeouts left: 2
  Substitutions left: 18
  Changes allowed:
    sub 7 for 2, 3, 4, 5 or 6
    sub 8 for 2, 3, 4, 5 or 6
    libero 9 for 6
    libero out

Owls, receiving, then 13 serves
  +----- net -----+
  | 15   14   13  |
  | 16   11   12  |
  +---------------+
  Timeouts left: 2
  Substitutions left: 18
  Changes allowed:
    sub 17 for 11, 12, 13, 14, 15 or 16
