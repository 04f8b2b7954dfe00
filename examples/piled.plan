# Slatted pallets, stored two high. Lengths are in mm, and weights and strengths in kg.
pallet length=1200 width=1000 max-height=1200 max-load=800 weight=25
  board x=0 y=0   length=1200 width=120
  board x=0 y=160 length=1200 width=100
  board x=0 y=300 length=1200 width=100
  board x=0 y=440 length=1200 width=120
  board x=0 y=600 length=1200 width=100
  board x=0 y=740 length=1200 width=100
  board x=0 y=880 length=1200 width=120
  runner x=0 y=0   length=1200 width=120
  runner x=0 y=440 length=1200 width=120
  runner x=0 y=880 length=1200 width=120
storage humidity=60 safety=1.5 pile=2

carton novels length=400 width=300 height=220 weight=14.5 strength=400 books=32

pattern column
  tier
    place novels x=0 y=0 columns=3 rows=2
    place novels x=0 y=600 columns=4 turned
