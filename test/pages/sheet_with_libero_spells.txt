Sets: Hawks 0, Owls 0
Set 1: Hawks 2, Owls 3 (playing to 25)
Next server: Owls 12

Set 1, Hawks, received first
  I   1:
  II  2: (1) #2 2 x
  III 3/7:
  IV  4:
  V   5:
  VI  6:
  Sub 7 for 3 at 2-2
  Timeout at 2-2
  Libero 9 for 5 from 0-0 to 1-1
  Libero 9 for 1 from 1-1 to 2-1
  Libero 10 for 1 from 2-1 to 2-2
  Libero 10 for 2 from 2-2

Set 1, Owls, served first
  I   11: #11 1 x
  II  12: (2) #12 3
  III 13:
  IV  14:
  V   15:
  VI  16:

Players, Hawks
  1: sets 1, rallies 3, serves 0
  2: sets 1, rallies 4, serves 2
  3: sets 1, rallies 4, serves 0
  4: sets 1, rallies 5, serves 0
  5: sets 1, rallies 3, serves 0
  6: sets 1, rallies 5, serves 0
  7: sets 1, rallies 1, serves 0
  8: sets 0, rallies 0, serves 0
  9: sets 1, rallies 3, serves 0
  10: sets 1, rallies 2, serves 0

Players, Owls
  11: sets 1, rallies 5, serves 2
  12: sets 1, rallies 5, serves 1
  13: sets 1, rallies 5, serves 0
  14: sets 1, rallies 5, serves 0
  15: sets 1, rallies 5, serves 0
  16: sets 1, rallies 5, serves 0
  17: sets 0, rallies 0, serves 0
