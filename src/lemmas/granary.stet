// Facts about running totals, for the proof of what counts as eaten.
part of granary

// If meals are cut only where the food runs out, the cuts add up to no more than was overdrawn.
proof fn cuts_are_limited(flows: [Flow], counted: [Kg], edible: [Kg], overdrawn: Int, end: Int) {
  require 0 <= end <= counted.size, counted.size == edible.size, overdrawn >= 0
  require every at in 0..counted.size { counted[at].units <= said_eaten(flows, at) }
  require every at in 0..counted.size {
    counted[at].units == said_eaten(flows, at) or runs_out(counted, edible, at)
  }

  require every at in 0..counted.size { said_eaten_by(flows, at) - edible[at].units <= overdrawn }
  claim cut_before(flows, counted, end) <= overdrawn

  if end == 0 { return }
  cuts_are_limited(flows, counted, edible, overdrawn, end - 1)
  cuts_grow(flows, counted, end, counted.size)
}

spec fn cut_before(flows: [Flow], counted: [Kg], end: Int) -> Int {
  require 0 <= end <= counted.size

  said_eaten_by(flows, end - 1) - counted[..end].sum().units
}

proof fn cuts_grow(flows: [Flow], counted: [Kg], start: Int, end: Int) {
  require 0 <= start <= end <= counted.size
  require every at in 0..counted.size { counted[at].units <= said_eaten(flows, at) }
  claim every later in start..=end {
    cut_before(flows, counted, start) <= cut_before(flows, counted, later)
  }

  if start == end { return }
  cuts_grow(flows, counted, start, end - 1)
}

proof fn acquired_adds_up(flows: [Flow], acquired: [Kg], count: Int) {
  require 0 <= count <= acquired.size
  require every at in 0..acquired.size { acquired[at].units <= said_acquired(flows, at) }
  claim every at in 0..count {
    acquired[..at + 1].sum().units
      <= acquired_by(flows, at)
      <= range_list(0, at + 1).sum(past => said_eaten(flows, past))
  }

  if count > 0 { acquired_adds_up(flows, acquired, count - 1) }
}

proof fn meals_add_up(flows: [Flow], acquired: [Kg], from_store: [Kg], count: Int) {
  require 0 <= count <= acquired.size, acquired.size == from_store.size
  claim if every at in 0..acquired.size {
    acquired[at].units + from_store[at].units == said_eaten(flows, at)
  } {
    every end in 0..=count {
      acquired[..end].sum().units + from_store[..end].sum().units
        == range_list(0, end).sum(past => said_eaten(flows, past))
    }
  }

  if count > 0 { meals_add_up(flows, acquired, from_store, count - 1) }
}

proof fn gains_are_untaken(flows: [Flow], count: Int) {
  claim every last in 0..count {
    every first in 0..=last {
      untaken_by(flows, first - 1) + gain_over(flows, first, last) <= untaken_by(flows, last)
    }
  }

  if count > 0 { gains_are_untaken(flows, count - 1) }
}

proof fn totals_grow(meals: [Kg], count: Int) {
  require 0 <= count <= meals.size, every at in 0..meals.size { meals[at] >= 0 }
  claim every end in 0..=count {
    every start in 0..=end { meals[..start].sum() <= meals[..end].sum() }
  }

  if count > 0 { totals_grow(meals, count - 1) }
}

proof fn totals_add_up(first: [Kg], second: [Kg], both: [Kg], count: Int) {
  require 0 <= count <= both.size, first.size == both.size, second.size == both.size
  require every at in 0..both.size { both[at] == first[at] + second[at] }
  claim every end in 0..=count {
    both[..end].sum() == first[..end].sum() + second[..end].sum()
  }

  if count > 0 { totals_add_up(first, second, both, count - 1) }
}
