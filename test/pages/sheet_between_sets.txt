Sets: Hawks 1, Owls 0
Set 1: Hawks 9, Owls 7
Set 2 is waiting for a lineup from Owls

Set 1, Hawks, served first
  I   1: #1 x (6) #1 x
  II  2: (1) #2 x (7) #2 8 9
  III 3: (2) #3 x
  IV  4: (3) #4 x
  V   5: (4) #5 x
  VI  6: (5) #6 x

Set 1, Owls, received first
  I   6: (6) #6 x
  II  5: (1) #5 x (7) #5 x
  III 4: (2) #4 x
  IV  3: (3) #3 x
  V   2: (4) #2 x
  VI  1: (5) #1 x

Players, Hawks
  1: sets 1, rallies 16, serves 2
  2: sets 1, rallies 16, serves 3
  3: sets 1, rallies 16, serves 1
  4: sets 1, rallies 16, serves 1
  5: sets 1, rallies 16, serves 1
  6: sets 1, rallies 16, serves 1

Players, Owls
  1: sets 1, rallies 16, serves 1
  2: sets 1, rallies 16, serves 1
  3: sets 1, rallies 16, serves 1
  4: sets 1, rallies 16, serves 1
  5: sets 1, rallies 16, serves 2
  6: sets 1, rallies 16, serves 1
