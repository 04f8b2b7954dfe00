pallet length=1200 width=1000 max-height=1100
storage humidity=50
carton atlases length=420 width=310 height=220 weight=14 strength=49 books=30

pattern interlocked
  tier
    place atlases x=180 y=35 columns=2 rows=3
  tier
    place atlases x=135 y=80 columns=3 rows=2 turned
