In quarters, listed from the bottom up
  folds flat, with 4 faces
  face 0, front up: (0, 0) (75, 0) (75, 75) (0, 75)
  face 1, back up: (75, 0) (0, 0) (0, 75) (75, 75)
  face 2, front up: (0, 75) (0, 0) (75, 0) (75, 75)
  face 3, back up: (75, 0) (0, 0) (0, 75) (75, 75)
Two long flaps on a narrow middle
  impossible: the layers collide at (75, 75), creases 0 1, faces 0 1 2
A crease that stops short
  note: lines almost meet at (75, 149.9), creases 0, gap 0.1
  undecided: a doubtful vertex at (75, 149.9), creases 0, faces 0
A crease that stops well short
  impossible: an odd number of creases at (75, 149.8), creases 0, faces 0
In quarters, with the folds chosen
  folds flat, with 4 faces
  mountain from (75, 0) to (75, 75), creases 0
  mountain from (75, 75) to (75, 150), creases 0
  mountain from (0, 75) to (75, 75), creases 1
  valley from (75, 75) to (150, 75), creases 1
  face 3, back up: (75, 0) (0, 0) (0, 75) (75, 75)
  face 2, front up: (0, 75) (0, 0) (75, 0) (75, 75)
  face 1, back up: (75, 0) (0, 0) (0, 75) (75, 75)
  face 0, front up: (0, 0) (75, 0) (75, 75) (0, 75)
Two long flaps, with one reversed
  folds flat, with 3 faces
  valley from (60, 0) to (60, 150), creases 0
  mountain from (90, 0) to (90, 150), creases 1, reversed
  face 0, front up: (0, 0) (60, 0) (60, 150) (0, 150)
  face 1, back up: (60, 0) (30, 0) (30, 150) (60, 150)
  face 2, front up: (30, 0) (90, 0) (90, 150) (30, 150)
A letter, with the back of its right flap marked
  folds flat, with 3 faces
  the mark at (130, 75) shows
  face 1, front up: (45, 0) (105, 0) (105, 150) (45, 150)
  face 0, back up: (90, 0) (45, 0) (45, 150) (90, 150)
  face 2, back up: (105, 0) (60, 0) (60, 150) (105, 150)
A letter, with its inside marked
  folds flat, with 3 faces
  the mark at (75, 75) doesn't show
  face 1, front up: (45, 0) (105, 0) (105, 150) (45, 150)
  face 2, back up: (105, 0) (60, 0) (60, 150) (105, 150)
  face 0, back up: (90, 0) (45, 0) (45, 150) (90, 150)
