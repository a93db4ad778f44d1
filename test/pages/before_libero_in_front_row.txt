Sets: Hawks 0, Owls 0
Set 1: Hawks 1, Owls 1 (playing to 25)
Next server: Hawks 2

Hawks, serving
  +----- net -----+
  |  5    4    3  |
  |  6    1    2  |
  +---------------+
  Timeouts left: 2
  Substitutions left: 18
  Changes allowed:
    sub 7 for 1, 2, 3, 4, 5 or 6
    sub 8 for 1, 2, 3, 4, 5 or 6
    libero 9 for 1, 2 or 6

Owls, receiving, then 13 serves
  +----- net -----+
  | 15   14   13  |
  | 16   11   12  |
  +---------------+
  Timeouts left: 2
  Substitutions left: 18
  Changes allowed:
    sub 17 for 11, 12, 13, 14, 15 or 16
