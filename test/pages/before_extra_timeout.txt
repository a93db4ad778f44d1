Sets: Hawks 0, Owls 0
Set 1: Hawks 2, Owls 0 (playing to 25)
Next server: Hawks 1

Hawks, serving
  +----- net -----+
  |  4    3    2  |
  |  5    6    1  |
  +---------------+
  Timeouts left: 1
  Substitutions left: no limit
  Changes allowed:
    sub 7 for 1, 2, 3, 4, 5 or 6
    sub 8 for 1, 2, 3, 4, 5 or 6
    libero 9 for 1, 5 or 6

Owls, receiving, then 12 serves
  +----- net -----+
  | 14   13   12  |
  | 15   16   11  |
  +---------------+
  Timeouts left: 0
  Substitutions left: no limit
  Changes allowed:
    sub 17 for 11, 12, 13, 14, 15 or 16
