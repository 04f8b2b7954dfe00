pallet length=1200 width=1000 max-height=1800 max-load=1200
storage humidity=80 safety=1.5
carton novels length=400 width=300 height=220 weight=14.5 strength=210 books=32

pattern column
  tier
    place novels x=0 y=0 columns=3 rows=2
    place novels x=0 y=600 columns=4 turned
