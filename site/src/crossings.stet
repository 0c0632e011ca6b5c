// The places where a bridge can be built, from the easiest to the hardest.
import json { Json }
import ./half { Height }

pub table Crossing | title: Str | span: Size | your_bank: Height | far_bank: Height
    | your_limit: Size | far_limit: Size {
  millbrook | "Millbrook"     | 12 | 3 | 5 | 20 | 20
  heron     | "Heron Reach"   | 14 | 6 | 3 | 18 | 18
  ember     | "Ember Gorge"   | 14 | 2 | 7 | 17 | 17
  frost     | "Frost Narrows" | 15 | 6 | 4 | 10 | 22
  lantern   | "Lantern Sound" | 16 | 3 | 6 | 15 | 15
}

pub Crossing is Json
