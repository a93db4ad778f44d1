Sets: Hawks 0, Owls 0
Set 1: Hawks 1, Owls 0 (playing to 25)
Next server: Hawks 1

Hawks, serving
  +----- net -----+
  |  4    8    2  |
  |  5    6    1  |
  +---------------+
  Timeouts left: 2
  Substitutions left: 5
  Substitutions made: 7 for 3
  Injuries: 8 for 7
  Changes allowed:
    sub 10 for 1, 2, 4, 5 or 6
    libero 9 for 1, 5 or 6

Owls, receiving, then 17 serves
  +----- net -----+
  | 14   13   17  |
  | 15   16   11  |
  +---------------+
  Timeouts left: 2
  Substitutions left: 6
  Injuries: 17 for 12
  Changes allowed: none
