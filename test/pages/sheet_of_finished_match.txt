Sets: Hawks 2, Owls 0
Set 1: Hawks 3, Owls 2
Set 2: Hawks 3, Owls 1
Match won by Hawks

Set 1, Hawks, served first
  I   1: #1 1 2 x
  II  2: (3)
  III 3:
  IV  4:
  V   5:
  VI  6:
  Libero 9 for 5 from 0-0 to 3-2

Set 1, Owls, received first
  I   11:
  II  12/17: (1) #17 2 x
  III 13:
  IV  14:
  V   15:
  VI  16:
  Sub 17 for 12 at 1-2

Set 2, Hawks, received first
  I   9:
  II  7: (1) #7 2 3
  III 5:
  IV  4:
  V   3:
  VI  2:

Set 2, Owls, served first
  I   16: #16 1 x
  II  11:
  III 12:
  IV  13:
  V   14:
  VI  15:
  Libero 17 for 15 from 0-0 to 1-3

Players, Hawks
  1: sets 1, rallies 5, serves 3
  2: sets 2, rallies 9, serves 0
  3: sets 2, rallies 9, serves 0
  4: sets 2, rallies 9, serves 0
  5: sets 1, rallies 4, serves 0
  6: sets 1, rallies 5, serves 0
  7: sets 1, rallies 4, serves 2
  8: sets 0, rallies 0, serves 0
  9: sets 2, rallies 9, serves 0
  10: sets 0, rallies 0, serves 0

Players, Owls
  11: sets 2, rallies 9, serves 0
  12: sets 2, rallies 7, serves 0
  13: sets 2, rallies 9, serves 0
  14: sets 2, rallies 9, serves 0
  15: sets 1, rallies 5, serves 0
  16: sets 2, rallies 9, serves 2
  17: sets 2, rallies 6, serves 2
