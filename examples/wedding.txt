# A wedding of 200 guests: 8 at the head table, and 8 at each of 24 round tables.
layer rain hidden

furniture chair 450x450 'Gold chair'
furniture ring round 1800 'Round table'
furniture top 2400x750 'Head table'
furniture cake round 900 'Cake & gifts'
furniture bar 2400x600 Bar
furniture dance-floor 5000x5000 'Dance floor'
furniture rack 1500x500 'Umbrella rack'

# Two chairs that face the middle of a round table.
symbol pair
  place chair at -300,-1130
  place chair at 300,-1130
end

symbol table
  place ring
  place pair
  place pair turn 90
  place pair turn 180
  place pair turn 270
end

symbol row
  place table at 0,0
  place table at 3300,0
  place table at 6600,0
end

symbol wing
  place row at 4500,1500
  place row at 4500,4800
  place row at 4500,8100
  place row at 4500,11400
end

symbol head
  place top
  place chair at -900,600 turn 180
  place chair at -300,600 turn 180
  place chair at 300,600 turn 180
  place chair at 900,600 turn 180
end

place wing at 13000,0
place wing at 13000,0 mirror
place head at 11800,13000
place head at 14200,13000
place dance-floor at 13000,7500
place cake at 13000,11200
place bar at 13000,600
place rack at 13000,2500 on rain
