Sets: Hawks 1, Owls 0
Set 1: Hawks 2, Owls 0
Set 2: Hawks 0, Owls 1 (playing to 2)
Next server: Owls 12

Set 1, Hawks, served first
  I   1: #1 1 2
  II  2:
  III 3/8:
  IV  4:
  V   5:
  VI  6:
  Injury 8 for 3 at 1-0

Set 1, Owls, received first
  I   11:
  II  12:
  III 13:
  IV  14:
  V   15:
  VI  16:

Set 2, Hawks, served first
  I   1: #1 x
  II  2:
  III 3:
  IV  4:
  V   5:
  VI  6:

Set 2, Owls, received first
  I   11:
  II  12: (1)
  III 13:
  IV  14:
  V   15:
  VI  16:

Players, Hawks
  1: sets 2, rallies 3, serves 3
  2: sets 2, rallies 3, serves 0
  3: sets 2, rallies 2, serves 0
  4: sets 2, rallies 3, serves 0
  5: sets 2, rallies 3, serves 0
  6: sets 2, rallies 3, serves 0
  7: sets 0, rallies 0, serves 0
  8: sets 1, rallies 1, serves 0
  9: sets 0, rallies 0, serves 0
  10: sets 0, rallies 0, serves 0

Players, Owls
  11: sets 2, rallies 3, serves 0
  12: sets 2, rallies 3, serves 0
  13: sets 2, rallies 3, serves 0
  14: sets 2, rallies 3, serves 0
  15: sets 2, rallies 3, serves 0
  16: sets 2, rallies 3, serves 0
  17: sets 0, rallies 0, serves 0
