// Facts that the search makes up, which say that both of two others are true, or that either is.
// They let it count wishes with the same lessons that it learns about panels.

import ./puzzle { Above, above }

pub type Gate = both(Above, Above) | either(Above, Above)

// A gate's fact is written as if there were a panel -1, so that it can be flipped like any other.
pub fn gate_fact(id: Int) -> Above { above(-1, id) }

pub fn gate_of(fact: Above) -> Int? {
  if fact.upper < 0 { fact.lower } else if fact.lower < 0 { fact.upper } else { none }
}

// The lists of facts that can't all be true, if this gate has the given id.
pub fn Gate.bans(self, id: Int) -> List<List<Above>> {
  (on, off) = (gate_fact(id), gate_fact(id).flipped())
  match self {
    :both(a, b) => [[off, a, b], [on, a.flipped()], [on, b.flipped()]]
    :either(a, b) => [[on, a.flipped(), b.flipped()], [off, a], [off, b]]
  }
}

// An order, and whether each gate is true.
pub spec data World { order: List<Above>, values: List<Bool> }

pub spec fn World.has(self, fact: Above) -> Bool {
  id = gate_of(fact) else return @order.has(fact)
  @values.get(id) == (fact.upper < 0)
}

pub spec fn World.value_of(self, gate: Gate) -> Bool {
  match gate {
    :both(a, b) => @has(a) and @has(b)
    :either(a, b) => @has(a) or @has(b)
  }
}

pub spec fn World.follows(self, gates: [Gate]) -> Bool {
  @values.size >= gates.size and every id, gate in gates { @values[id] == @value_of(gate) }
}

pub fn Gate.only_reads_before(self, id: Int) -> Bool {
  match self {
    :both(a, b) | :either(a, b) => is_before(a, id) and is_before(b, id)
  }
}

fn is_before(fact: Above, id: Int) -> Bool { (gate_of(fact) else return true) < id }

// Each gate only reads earlier ones, so any order gives them all a value.
pub spec fn world_of(order: [Above], gates: [Gate]) -> World {
  claim result.order == order and result.values.size == gates.size

  last = gates.last() else return World { order, values: [] }
  before = world_of(order, gates[..gates.size - 1])
  World { order, values: before.values + [before.value_of(last)] }
}

pub proof fn world_follows_its_gates(order: [Above], gates: [Gate]) {
  require every id, gate in gates { gate.only_reads_before(id) }
  claim world_of(order, gates).follows(gates)

  if gates.size > 0 { world_follows_its_gates(order, gates[..gates.size - 1]) }
}
