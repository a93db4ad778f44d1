Sets: VakıfBank 0, Mary’s 0
Set 1: VakıfBank 1, Mary’s 1 (playing to 25)
Next server: Mary’s 12

VakıfBank, receiving, then 2 serves
  +----- net -----+
  |  4    3    2  |
  |  5    6    1  |
  +---------------+
  Timeouts left: 2
  Substitutions left: 18
  Changes allowed: none

Mary’s, serving
  +----- net -----+
  | 15   14   13  |
  | 16   11   12  |
  +---------------+
  Timeouts left: 2
  Substitutions left: 18
  Changes allowed: none
