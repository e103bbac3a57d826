# The garden has the hall's tables, but its own chairs.
furniture chair 400x420 'Folding chair'
furniture top 1800x750 'Banquet table'
furniture cake round 900 'Cake table'

symbol table
  place top
  place chair at -450,-650
  place chair at 450,-650
end

place table at 0,0
place table at 1800,0
place cake at 4000,0
