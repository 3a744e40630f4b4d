type Pair = Int where 0 <= it < 5
type Change = decide_next | reopen(Pair) | promote(Pair)

test "an agenda agrees with a plain list" (changes: List<Change>) {
  var agenda = Agenda(5), model: List<Int> = [0, 1, 2, 3, 4], is_open = List.filled(5, true)
  for change in changes {
    match change {
      :decide_next => {
        next = agenda.first_open(pair => is_open[pair])
        expect next == model.filter(pair => is_open[pair]).first()
        if next is some(pair) { is_open[pair] = false }
      }
      :reopen(pair) => {
        is_open[pair] = true
        agenda.reopen(pair)
      }
      :promote(pair) => if not is_open[pair] {
        agenda.promote([pair])
        model = [pair] + model.filter(other => other != pair)
      }
    }
  }
}
