// The village that a new player is given. Its fish stall needs a bridge, and it has no dairy yet.
import ./sketch

pub const first_village = sketch.drawn("""
  tt....t....~..tt
  t.A.....K..~...t
  ...........~.C..
  .....oo...~~....
  .t..ooooooHoo..t
  .....oo...~.....
  .B........~~~~~~
  ..........~~....
  ...k...U...~..S.
  t..........~~..t
  tt..t....D..~.tt
  """)
