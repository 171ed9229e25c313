assembly arm
  note the scissor arm, which the rocker and the glider share
  use link link at 0 0
  use bracket bracket at 100 0 turn 90
  mate link.tip bracket.rivet within 0.5 diameter 8 to 8.5
  expose link.pivot as pivot

assembly rocker
  use arm arm at 40 0 turn 30
  use base rail at 0 0
  mate arm.pivot base.front within 0.5 diameter 8 to 8.5

assembly glider
  use left arm at 40 0 turn 15
  use right arm at 40 0 turn -15 flipped
  use base rail at 0 0
  mate left.pivot base.front within 0.3 diameter 8 to 8.5
  mate right.pivot base.front within 0.3 diameter 8 to 8.5

assembly lift
  use link link at 140 0 turn 180
  use base rail at 0 0
  mate link.tip base.front within 0.2 diameter 8 to 8.2

part link
  note 3 mm steel
  hole pivot at 0 0 diameter 8
  hole tip at 100 0 diameter 8

part bracket
  hole rivet at 0 0 diameter 8.1

part rail
  hole front at 40 0 diameter 8.2
