Sets: Hawks 0, Owls 0
Set 1 is waiting for a lineup from Hawks and Owls

Players, Hawks
  1: sets 0, rallies 0, serves 0
  2: sets 0, rallies 0, serves 0
  3: sets 0, rallies 0, serves 0
  7: sets 0, rallies 0, serves 0
  10: sets 0, rallies 0, serves 0
  12: sets 0, rallies 0, serves 0

Players, Owls
  11: sets 0, rallies 0, serves 0
  12: sets 0, rallies 0, serves 0
  13: sets 0, rallies 0, serves 0
  14: sets 0, rallies 0, serves 0
  15: sets 0, rallies 0, serves 0
  16: sets 0, rallies 0, serves 0
