# The main hall: two banquet rows, and a dance floor in case it rains.
layer rain hidden

furniture chair 450x450 'Gold chair'
furniture top 1800x750 'Banquet table'
furniture dance-floor 4000x4000 'Dance floor'

symbol side
  place chair at -600,0
  place chair at 0,0
  place chair at 600,0
end

symbol table
  place top
  place side at 0,-650
  place side at 0,650 turn 180
end

symbol row
  place table at 900,0
  place table at 2700,0
  place table at 4500,0
end

place row at 1000,2000
place row at 14000,2000 mirror
place dance-floor at 7500,7000 on rain
