assembly s@1
  use x p at 1 2 turn 30 flipped
  mate x.a x.a within 0.5 diameter 8 to 8.5
  expose x.a as a

part p@1
  note 3 mm "steel"
  hole a at 100.001 0 diameter 8
