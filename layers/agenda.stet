// Which pair to guess at next. Those that were in a recent dead end come first, which keeps the
// search at work on the part of the model that's hard.

// A doubly linked list of the pairs. A later `stamp` is nearer the front.
data Link { ahead: u32?, behind: u32?, stamp: Int }

// Every pair that's ahead of `cursor` is decided.
pub type Agenda { links: List<Link>, front: u32?, cursor: u32? }

// The pairs start in order of their numbers.
pub fn Agenda.new(size: Size) -> Agenda {
  links = List.filled_by(size, pair => Link {
    ahead: if pair > 0 { u32(pair - 1) } else { none },
    behind: if pair + 1 < size { u32(pair + 1) } else { none },
    stamp: -pair,
  })

  front: u32? = if size > 0 { 0 } else { none }
  Agenda { links, front, cursor: front }
}

pub fn Agenda.first_open(edit self, is_open: fn(Int) -> Bool) -> Int? {
  while @cursor is some(pair) {
    if is_open(pair) { return pair }
    @cursor = @links[pair].behind
  }

  none
}

// Call this for each pair that stops being decided.
pub fn Agenda.reopen(edit self, pair: Int) {
  if @cursor is some(at) and @links[at].stamp > @links[pair].stamp { return }
  @cursor = u32(pair)
}

// Moves some decided pairs to the front, and keeps their order.
pub fn Agenda.promote(edit self, pairs: [Int]) {
  for pair in pairs.sorted_by(pair => @links[pair].stamp) { @move_to_front(pair) }
}

// If the pair isn't decided, it then has to be reopened.
pub fn Agenda.move_to_front(edit self, pair: Int) {
  link = @links[pair]
  ahead = link.ahead else return
  front = @front else panic("a list with a pair in it has a front")
  if @cursor == u32(pair) { @cursor = link.behind }

  @links[ahead].behind = link.behind
  if link.behind is some(behind) { @links[behind].ahead = ahead }
  @links[pair] = Link { ahead: none, behind: front, stamp: @links[front].stamp + 1 }
  @links[front].ahead = u32(pair)
  @front = u32(pair)
}
