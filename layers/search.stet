// Searches for an order by guessing, and learning a lesson from each dead end (as a CDCL solver
// does). Each lesson goes through the ledger, and `solve` checks the result.
//
// Any wishes are guessed before all else. When some can't all hold, they're merged into a wish for
// all of them, which is then conceded, and others that count any further misses. So an order that
// meets every wish that's left is the best there is (as in core-guided MaxSAT).

import ./agenda { Agenda }
import ./board { Board }
import ./cause { cause_of, rivals_of }
import ./gates { gate_of }
import ./ledger { Ledger, Reason, Step }
import ./puzzle { Above, Puzzle, above }
import /progress { Canceled, Progress }

// `steps` lead from the ledger's lessons to a contradiction, unless it has conceded more wishes
// than may be missed. `panels` has all that were used.
pub data Refutation { ledger: Ledger, steps: List<Step>, panels: List<Int> }

// An order comes with a ledger that has conceded as many wishes as it misses.
pub type Proposal = order(List<Above>, Ledger) | refutation(Refutation)

// The search starts afresh after a multiple of this many dead ends, and keeps what it has learned.
const restart_unit = 100

// Half of the lessons are dropped when there are more than this. The limit grows by a tenth of
// itself each time.
const first_lesson_limit = 2000

type Search {
  board: Board,
  ledger: Ledger,
  agenda: Agenda,
  // Whether each pair was last decided against `pairs.facts`. A guess tries the same again.
  is_flipped: List<Bool>,
  // Whether the ledger has a lesson that says how a pair or a gate has to be, with no guess.
  is_settled: List<Bool>,
  is_involved: List<Bool>,
  // How many guesses' facts each of the board's lessons has. Fewer makes a more useful lesson.
  spreads: Map<Int, Int> = Map(),
  free_ids: List<Int> = [],
  lesson_limit: Int,
  // All of the ledger's wishes before this one hold.
  next_wish: Int = 0,
}

// Each set of rivals that shares no wish with another proves one more miss. Found in any order,
// they may get in each other's way, and the last miss can then take an argument about the whole
// sheet. So a search starts with a trial, which takes them a huddle at a time, row by row, and so
// packs them tightly.
data Trial {
  untried: [List<Int>],
  // The facts of the huddle that's being tried, and the wishes among them that it has to meet.
  facts: List<Above> = [],
  wishes: List<Above> = [],
  // The wishes that were asked, and haven't been merged or conceded.
  unspent: Set<Above>,
}

// What became of a wish that didn't hold.
type Pursuit = guessed | conceded | merged(Merger)

// Wishes that can't all hold, and the wish for all of them that has taken their place.
data Merger { rivals: List<Above>, all: Above }

pub fn search(
  puzzle: Puzzle,
  tell: fn(Progress) fails Canceled,
  lesson_limit: Int = first_lesson_limit,
  wishes: [Above] = [],
  most_missed: Size? = none,
) -> Proposal {
  claim if succeeds and result is :refutation(found) { found.ledger.is_about(puzzle, wishes) }
  claim if succeeds and result is :order(_, ledger) { ledger.is_about(puzzle, wishes) }

  var state = Search.new(puzzle, wishes, lesson_limit), restarts = 0, patience = restart_unit
  var trial: Trial? = Trial { untried: puzzle.huddles, unspent: Set.of(wishes) }
  var dead_end = state.learn_bans(puzzle.bans) else state.board.apply_creases()
  loop {
    if dead_end is none { dead_end = state.board.deduce(tell) }
    if dead_end.take() is some(step) {
      if state.board.level() == 0 { return :refutation(state.refute(step)) }
      state.learn(step)
      patience -= 1
    } else if state.ledger.misses_more_than(most_missed) {
      return :refutation(state.conclude([]))
    } else if patience <= 0 {
      state.restart()
      restarts += 1
      patience = restart_unit * luby(restarts + 1)
    } else if edit trial is some(running) {
      if state.try_huddle(edit running) { continue }
      if not state.start_huddle(edit running, puzzle) {
        trial = none
        state.follow_sweep(puzzle)
      }
    } else if state.unmet_wish() is some(wish) {
      _ = state.pursue(wish)
    } else if not state.guess() {
      return :order((take state.board).into_order(), take state.ledger)
    }
  }
}

// The sequence 1, 1, 2, 1, 1, 2, 4, and so on, counted from 1.
fn luby(index: Int) -> Int {
  var at = index
  while not u64(at + 1).is_power_of_two() { at -= (1 << (u64(at).bit_width() - 1)) - 1 }
  (at + 1) / 2
}

fn Search.new(puzzle: Puzzle, wishes: [Above], lesson_limit: Int) -> Search {
  board = Board(puzzle)
  size = board.pairs.facts.size
  Search {
    board,
    ledger: Ledger(puzzle, wishes),
    agenda: Agenda(size),
    is_flipped: List.filled(size, false),
    is_settled: List.filled(size, false),
    is_involved: List.filled(puzzle.shapes.size, false),
    lesson_limit,
  }
}

// Has the first guesses put each panel of the sweep in turn above those that come after it.
fn Search.follow_sweep(edit self, puzzle: Puzzle) {
  var ranks = List.filled(puzzle.sweep.size, 0)
  for rank, panel in puzzle.sweep { ranks[panel] = rank }
  for rank, upper in reverse puzzle.sweep {
    var later = puzzle.overlaps.partners(upper).filter(lower => ranks[lower] > rank)
    later.sort_by_int(lower => -ranks[lower])
    for lower in later {
      pair = @board.number(above(upper, lower))
      @is_flipped[pair] = upper > lower
      @agenda.move_to_front(pair)
      @agenda.reopen(pair)
    }
  }
}

fn Search.learn_bans(edit self, bans: [List<Above>]) -> Step? {
  for index, ban in bans {
    facts = Set.of(ban).keys()
    step = Step { fact: facts[0].flipped(), reason: :lesson(@learn_for_good(facts, :ban(index))) }
    if facts.size == 1 and @board.force(step) is not none { return step }
  }

  none
}

// Adds a lesson that's never dropped, and returns its id.
fn Search.learn_for_good(edit self, facts: [Above], reason: Reason) -> Int {
  id = @board.lessons.size
  @submit(id, facts, [Step { fact: facts[0].flipped(), reason }])
  @board.add_lesson(id, facts)
  id
}

fn Search.unmet_wish(edit self) -> Above? {
  while @board.holds(try @ledger.wishes.get(@next_wish)) { @next_wish += 1 }
  @ledger.wishes[@next_wish]
}

// Guesses a wish that doesn't hold yet, or else merges or concedes it.
fn Search.pursue(edit self, wish: Above) -> Pursuit {
  if @board.is_open(wish) {
    @board.guess(wish)
    :guessed
  } else if @board.origin(wish).level > 0 {
    rivals = rivals_of(@board, wish, Set.of(@ledger.wishes))
    :merged(Merger { all: @merge(rivals), rivals })
  } else {
    steps = @settle([wish.flipped()])
    if not @ledger.concede(wish, steps) { panic("the search gave up on a wish that may hold") }
    :conceded
  }
}

// Takes one step in the huddle that's being tried. It returns false if that huddle is done, which
// it is once a miss is conceded, or its wishes all hold with none of its facts left open.
fn Search.try_huddle(edit self, edit trial: Trial) -> Bool {
  if trial.wishes.is_empty() { return false }

  if trial.wishes.first_where(wish => not @board.holds(wish)) is some(wish) {
    trial.record(@pursue(wish), wish)
  } else {
    @board.guess(trial.facts.first_where(fact => @board.is_open(fact)) else return false)
  }

  true
}

fn Trial.record(edit self, pursuit: Pursuit, wish: Above) {
  match pursuit {
    :guessed => {}
    :conceded => {
      _ = @unspent.swap_remove(wish)
      @wishes = []
    }
    :merged(merger) => {
      for rival in merger.rivals { _ = @unspent.swap_remove(rival) }
      @wishes = [merger.all]
    }
  }
}

// Takes back every guess, and turns to the next huddle. It returns false if they've all been tried.
fn Search.start_huddle(edit self, edit trial: Trial, puzzle: Puzzle) -> Bool {
  @undo_to(0)
  huddle = trial.untried.first() else return false
  trial.facts = huddle.flat_map(upper => {
    huddle.filter(lower => puzzle.overlaps.has(upper, lower)).map(lower => above(upper, lower))
  })

  trial.wishes = trial.facts.filter(fact => trial.unspent.has(fact))
  trial.untried = trial.untried[1..]
  true
}

// Merges wishes two at a time, in a balanced tree, and returns the wish for all of them.
fn Search.merge(edit self, take rivals: List<Above>) -> Above {
  @undo_to(0)
  for at in 0..rivals.size - 1 {
    first = @ledger.gates.size
    rivals.push(@ledger.merge(rivals[2 * at], rivals[2 * at + 1]))
    for id in first..@ledger.gates.size {
      @board.add_gate()
      @is_settled.push(false)
      for ban in @ledger.gates[id].bans(id) { _ = @learn_for_good(ban, :gate(id)) }
    }
  }

  rivals[rivals.size - 1]
}

// Returns false if there's nothing left to guess at.
fn Search.guess(edit self) -> Bool {
  pair = @agenda.first_open(pair => @board.is_open(@board.pairs.facts[pair])) else return false
  fact = @board.pairs.facts[pair]
  @board.guess(if @is_flipped[pair] { fact.flipped() } else { fact })
  true
}

fn Search.undo_to(edit self, level: Int) {
  @next_wish = 0
  @board.undo_to(level, (pair, fact) => {
    @is_flipped[pair] = fact.upper > fact.lower
    @agenda.reopen(pair)
  })
}

fn Search.restart(edit self) {
  @undo_to(0)
  if @spreads.size <= @lesson_limit { return }

  ranked = @spreads.entry_list().sorted_by(entry => (entry.value, @board.lessons[entry.key].size))
  dropped = ranked[ranked.size / 2..].map(entry => entry.key).filter(id => not @board.relies_on(id))
  @board.drop_lessons(dropped)
  for id in dropped {
    @ledger.forget(id)
    _ = @spreads.swap_remove(id)
  }

  @free_ids.extend(dropped)
  @lesson_limit += @lesson_limit / 10
}

// Learns a lesson from a dead end, goes back to where it first applies, and applies it.
fn Search.learn(edit self, dead_end: Step) {
  cause = cause_of(@board, dead_end)
  id = @free_ids.pop() else @board.lessons.size
  steps = @settle(cause.givens) + cause.steps
  @submit(id, cause.facts, steps)
  pairs = cause.seen.filter(fact => gate_of(fact) is none)
  @agenda.promote(pairs.map(fact => @board.number(fact)))

  levels = cause.facts.map(fact => @board.origin(fact).level)
  @spreads[id] = Set.of(levels).size
  @undo_to(if levels.size > 1 { levels[1] } else { 0 })
  @board.add_lesson(id, cause.facts)
  _ = @board.force(Step { fact: cause.facts[0].flipped(), reason: :lesson(id) })
}

fn Search.refute(take self, dead_end: Step) -> Refutation {
  givens = @board.premises(dead_end) + [dead_end.fact.flipped()]
  steps = @settle(givens) + [dead_end]
  @conclude(steps)
}

fn Search.conclude(take self, take steps: List<Step>) -> Refutation {
  for step in steps { @involve(step.fact) }
  panels = List.filled_by(@is_involved.size, panel => panel).filter(panel => @is_involved[panel])
  Refutation { ledger: @ledger, steps, panels }
}

// Returns steps for some facts that need no guess. Most such facts are never used in a lesson, so
// the ledger only hears of one, and of what it came from, the first time that it is.
fn Search.settle(edit self, givens: [Above]) -> List<Step> {
  var unsettled = List<Above>(), waiting = copy givens
  while waiting.pop() is some(fact) {
    if replace(edit @is_settled[@board.number(fact)], true) { continue }
    unsettled.push(fact)
    waiting.append(@board.premises(@board.step_to(fact)))
  }

  for fact in unsettled.sorted_by(fact => @board.origin(fact).position) {
    step = @board.step_to(fact)
    steps = @board.premises(step).map(premise => @settled_step(premise)) + [step]
    @submit(@settled_id(fact), [fact.flipped()], steps)
  }

  givens.map(fact => @settled_step(fact))
}

// These ids are negative, to keep them apart from those of the board's lessons.
fn Search.settled_id(self, fact: Above) -> Int { -1 - @board.number(fact) }

fn Search.settled_step(self, fact: Above) -> Step {
  Step { fact, reason: :lesson(@settled_id(fact)) }
}

fn Search.submit(edit self, id: Int, facts: [Above], steps: [Step]) {
  if not @ledger.learn(id, facts, steps) { panic("the search drew a lesson that doesn't follow") }
  for fact in facts { @involve(fact) }
  for step in steps { @involve(step.fact) }
}

fn Search.involve(edit self, fact: Above) {
  if gate_of(fact) is not none { return }
  @is_involved[fact.upper] = true
  @is_involved[fact.lower] = true
}
