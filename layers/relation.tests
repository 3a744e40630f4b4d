// These lie on both sides of the ends of words.
const panels = [0, 1, 63, 64, 127, 128, 129]

type Pick = Int where 0 <= it < 7

test "a relation agrees with a set of pairs" (changes: List<(Bool, Pick, Pick)>) {
  var relation = Relation(130), model = Set<(Int, Int)>()
  for (is_added, first, second) in changes {
    (a, b) = (panels[first], panels[second])
    if is_added {
      relation.add(a, b)
      model.add((a, b))
    } else {
      relation.remove(a, b)
      _ = model.swap_remove((a, b))
    }
  }

  for a in panels {
    expect relation.partners(a) == panels.filter(b => model.has((a, b)))
    expect panels.all(b => relation.has(a, b) == model.has((a, b)))
    expect relation.common(a, relation, 0)
      == panels.filter(b => model.has((a, b)) and model.has((0, b)))
  }
}
