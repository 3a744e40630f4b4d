// Checks whether an origami crease pattern folds flat.
