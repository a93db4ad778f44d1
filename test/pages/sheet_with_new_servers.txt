Sets: Hawks 0, Owls 0
Set 1: Hawks 6, Owls 2 (playing to 25)
Next server: Owls 13

Set 1, Hawks, served first
  I   1/7/1: #1 1 #7 2 #9L 3 #1 4 5 x
  II  2/8: (6) #8 x
  III 3:
  IV  4:
  V   5:
  VI  6:
  Sub 7 for 1 at 1-0
  Sub 1 for 7 at 3-0
  Sub 8 for 2 at 6-1
  Libero 9 for 7 from 2-0 to 3-0
  Libero 10 for 1 from 4-0 to 4-0

Set 1, Owls, received first
  I   11:
  II  12: (1) #12 x
  III 13: (2)
  IV  14:
  V   15:
  VI  16:
  Timeout at 0-4

Players, Hawks
  1: sets 1, rallies 6, serves 4
  2: sets 1, rallies 7, serves 0
  3: sets 1, rallies 8, serves 0
  4: sets 1, rallies 8, serves 0
  5: sets 1, rallies 8, serves 0
  6: sets 1, rallies 8, serves 0
  7: sets 1, rallies 1, serves 1
  8: sets 1, rallies 1, serves 1
  9: sets 1, rallies 1, serves 1
  10: sets 0, rallies 0, serves 0

Players, Owls
  11: sets 1, rallies 8, serves 0
  12: sets 1, rallies 8, serves 1
  13: sets 1, rallies 8, serves 0
  14: sets 1, rallies 8, serves 0
  15: sets 1, rallies 8, serves 0
  16: sets 1, rallies 8, serves 0
  17: sets 0, rallies 0, serves 0
