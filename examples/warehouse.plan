# Lengths are in mm, and weights and strengths in kg.
pallet length=1200 width=1000 max-height=1800 max-load=1200
storage humidity=80 safety=1.5

carton novels  length=400 width=300 height=220 weight=14.5 strength=210 books=32
carton atlases length=380 width=280 height=180 weight=21   strength=260 books=8

pattern column
  tier
    place novels x=0 y=0 columns=3 rows=2
    place novels x=0 y=600 columns=4 turned

pattern overhanging
  tier
    place novels x=-40 y=0 columns=3 rows=2
    place novels x=0 y=600 columns=4 turned

pattern interlocked
  tier
    place novels x=0 y=0 columns=3 rows=2
    place novels x=0 y=600 columns=4 turned
  tier
    place novels x=0 y=0 columns=4 turned
    place novels x=0 y=400 columns=3 rows=2

pattern atlases-across-gaps
  tier
    place novels x=0 y=0 columns=3 rows=3
  tier
    place atlases x=0 y=0 columns=3 rows=2 gap=120 turned
