Sets: Hawks 1, Owls 0
Set 1: Hawks 2, Owls 1
Set 2: Hawks 1, Owls 0 (playing to 2)
Next server: Hawks 2

Set 1, Hawks, served first
  I   1: #1 1 x
  II  2: (2)
  III 3:
  IV  4:
  V   5:
  VI  6:
  Libero 9 for 5 from 0-0 to 2-1

Set 1, Owls, received first
  I   11:
  II  12: (1) #12 x
  III 13:
  IV  14:
  V   15:
  VI  16:

Set 2, Hawks, received first
  I   1:
  II  2: (1)
  III 3:
  IV  4:
  V   5:
  VI  6:

Set 2, Owls, served first
  I   11: #11 x
  II  12:
  III 13:
  IV  14:
  V   15:
  VI  16:

Players, Hawks
  1: sets 2, rallies 4, serves 2
  2: sets 2, rallies 4, serves 0
  3: sets 2, rallies 4, serves 0
  4: sets 2, rallies 4, serves 0
  5: sets 1, rallies 1, serves 0
  6: sets 2, rallies 4, serves 0
  7: sets 0, rallies 0, serves 0
  8: sets 0, rallies 0, serves 0
  9: sets 1, rallies 3, serves 0

Players, Owls
  11: sets 2, rallies 4, serves 1
  12: sets 2, rallies 4, serves 1
  13: sets 2, rallies 4, serves 0
  14: sets 2, rallies 4, serves 0
  15: sets 2, rallies 4, serves 0
  16: sets 2, rallies 4, serves 0
  17: sets 0, rallies 0, serves 0
