Sets: Hawks 0, Owls 0
Set 1: Hawks 0, Owls 0 (playing to 25)
Next server: Hawks 1

Hawks, serving
  +----- net -----+
  |  4    8    2  |
  |  5    9L   1  |
  +---------------+
  Libero 9 is in for 6
  Timeouts left: 2
  Substitutions left: 0
  Substitutions made: 8 for 3
  Changes allowed:
    libero 9 for 1 or 5
    libero out

Owls, receiving, then 12 serves
  +----- net -----+
  | 14   13   12  |
  | 15   16   11  |
  +---------------+
  Timeouts left: 2
  Substitutions left: 1
  Changes allowed:
    sub 17 for 11, 12, 13, 14, 15 or 16
