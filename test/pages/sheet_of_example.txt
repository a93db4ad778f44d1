Sets: Hawks 0, Owls 0
Set 1: Hawks 2, Owls 1 (playing to 25)
Next server: Hawks 2

Set 1, Hawks, served first
  I   1: #1 1 x
  II  2: (2)
  III 3/7:
  IV  4:
  V   5:
  VI  6:
  Sub 7 for 3 at 1-1
  Libero 9 for 6 from 0-0

Set 1, Owls, received first
  I   11:
  II  12: (1) #12 x
  III 13:
  IV  14:
  V   15:
  VI  16:
  Timeout at 1-2

Players, Hawks
  1: sets 1, rallies 3, serves 2
  2: sets 1, rallies 3, serves 0
  3: sets 1, rallies 2, serves 0
  4: sets 1, rallies 3, serves 0
  5: sets 1, rallies 3, serves 0
  6: sets 0, rallies 0, serves 0
  7: sets 1, rallies 1, serves 0
  8: sets 0, rallies 0, serves 0
  9: sets 1, rallies 3, serves 0

Players, Owls
  11: sets 1, rallies 3, serves 0
  12: sets 1, rallies 3, serves 1
  13: sets 1, rallies 3, serves 0
  14: sets 1, rallies 3, serves 0
  15: sets 1, rallies 3, serves 0
  16: sets 1, rallies 3, serves 0
  17: sets 0, rallies 0, serves 0
