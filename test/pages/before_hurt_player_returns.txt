Sets: Hawks 0, Owls 0
Set 1: Hawks 1, Owls 0 (playing to 25)
Next server: Hawks 1

Hawks, serving
  +----- net -----+
  |  4    8    2  |
  |  5    6    1  |
  +---------------+
  Timeouts left: 2
  Substitutions left: 18
  Injuries: 8 for 3
  Changes allowed:
    sub 7 for 1, 2, 4, 5, 6 or 8
    sub 10 for 1, 2, 4, 5, 6 or 8
    libero 9 for 1, 5 or 6

Owls, receiving, then 12 serves
  +----- net -----+
  | 14   13   12  |
  | 15   16   11  |
  +---------------+
  Timeouts left: 2
  Substitutions left: 18
  Changes allowed:
    sub 17 for 11, 12, 13, 14, 15 or 16
