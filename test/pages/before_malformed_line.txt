Sets: Hawks 0, Owls 0
Set 1: Hawks 0, Owls 1 (playing to 25)
Next server: Owls 12

Hawks, receiving, then 2 serves
  +----- net -----+
  |  4    3    2  |
  |  5    6    1  |
  +---------------+
  Timeouts left: 2
  Substitutions left: 18
  Changes allowed:
    sub 7 for 1, 2, 3, 4, 5 or 6
    sub 8 for 1, 2, 3, 4, 5 or 6
    libero 9 for 1, 5 or 6

Owls, serving
  +----- net -----+
  | 15   14   13  |
  | 16   11   12  |
  +---------------+
  Timeouts left: 2
  Substitutions left: 18
  Changes allowed:
    sub 17 for 11, 12, 13, 14, 15 or 16
