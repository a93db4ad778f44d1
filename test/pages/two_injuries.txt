Sets: Hawks 0, Owls 0
Set 1: Hawks 2, Owls 1 (playing to 25)
Next server: Hawks 7

Hawks, serving
  +----- net -----+
  | 10    4    8  |
  |  6    1    7  |
  +---------------+
  Timeouts left: 2
  Substitutions left: 0
  Substitutions made: 7 for 2
  Injuries: 8 for 3, 10 for 5
  Changes allowed:
    libero 9 for 1, 6 or 7

Owls, receiving, then 13 serves
  +----- net -----+
  | 15   14   13  |
  | 16   11   12  |
  +---------------+
  Timeouts left: 2
  Substitutions left: 1
  Changes allowed:
    sub 17 for 11, 12, 13, 14, 15 or 16
