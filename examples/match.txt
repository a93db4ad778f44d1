# The league's rules
sets 25 25 15
substitutions 12

# The rosters, with the home team first
team Hawks 1 2 3 4 5 6 7 8 9
team Owls 11 12 13 14 15 16 17

lineup Hawks 1 2 3 4 5 6 libero 9
lineup Owls 11 12 13 14 15 16
serve Hawks
libero Hawks 9 for 6
rally Hawks
rally Owls            # The Owls win back the serve, and rotate.
sub Hawks 7 for 3
rally Hawks
timeout Owls
