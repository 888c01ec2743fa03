// Why the search may drop a state that has no hope: every later state stays within its outlook.
part of solver

spec fn is_subset(some_bits: u64, all_bits: u64) -> Bool {
  every k in 0..64 {
    if has_bit(some_bits, k) { has_bit(all_bits, k) }
  }
}

spec fn overlap(one: u64, other: u64) -> Bool {
  any k in 0..64 { has_bit(one, k) and has_bit(other, k) }
}

spec fn Outlook.includes(self, other: Outlook) -> Bool {
  @generous.debts == other.generous.debts
    and is_subset(other.payable, @payable)
    and every seat in 0..max_people {
      is_subset(other.reach[seat], @reach[seat])
        and is_subset(other.generous.own_prints[seat], @generous.own_prints[seat])
    }
}

spec fn Outlook.has_effects_of(self, move: Move) -> Bool {
  has_bit(@reach[move.walker], Int(move.step.to))
    and has_bit(@reach[move.rider else move.walker], Int(move.step.to))
    and is_subset(move.stretch, @generous.own_prints[move.walker])
    and is_subset(move.pays, @payable)
}

spec fn Outlook.is_closed(self, moves: [Move]) -> Bool {
  every move in moves {
    if @allows(move) { @has_effects_of(move) }
  }
}

// Nothing in the state goes beyond the outlook.
spec fn Outlook.covers(self, state: State, moves: [Move]) -> Bool {
  (every seat in 0..max_people {
    has_bit(@reach[seat], Int(state.places[seat]))
      and is_subset(state.own_prints[seat], @generous.own_prints[seat])
  })
    and (every k in 0..64 {
      if has_bit(@generous.debts, k) { has_bit(state.debts, k) or has_bit(@payable, k) }
    })
    and every k in 0..64 {
      if has_bit(state.debts, k) {
        has_bit(@generous.debts, k) or any move in moves { has_bit(move.incurs, k) }
      }
    }
}

spec fn Rules.is_ruined_by(self, outlook: Outlook) -> Bool {
  not is_subset(outlook.generous.debts, outlook.payable)
    or any seat in 0..min(@shelters.size, max_people) {
      not overlap(@shelters[seat], outlook.reach[seat])
    }
}

spec fn Rules.is_hopeless(self, state: State) -> Bool {
  any outlook: Outlook {
    outlook.covers(state, @moves) and outlook.is_closed(@moves) and @is_ruined_by(outlook)
  }
}

// No step makes a stretch fresh again.
spec fn Rules.keeps_prints(self) -> Bool {
  every move in @moves {
    every other in @moves { not overlap(move.stretch, other.incurs) }
  }
}

proof fn footing_by_bits(state: State, move: Move) {
  claim state.has_footing(move) == overlap(
    if move.step.gait == :forward { state.debts } else { state.own_prints[move.walker] },
    move.stretch,
  )
}

proof fn wider_allows_more(wider: Outlook, outlook: Outlook, move: Move) {
  require wider.includes(outlook)
  claim if outlook.allows(move) { wider.allows(move) }
}

proof fn stays_covered(rules: Rules, outlook: Outlook, state: State, move: Move) {
  require rules.keeps_prints(), rules.moves.has(move), state.allows(move)
  require outlook.covers(state, rules.moves), outlook.is_closed(rules.moves)
  claim outlook.covers(state.after(move), rules.moves)

  footing_by_bits(state, move)
  prove outlook.has_effects_of(move)
}

proof fn stays_hopeless(rules: Rules, state: State, move: Move) {
  require rules.keeps_prints(), rules.moves.has(move), state.allows(move), rules.is_hopeless(state)
  claim rules.is_hopeless(state.after(move))

  prove every outlook: Outlook {
    if outlook.covers(state, rules.moves) and outlook.is_closed(rules.moves) {
      outlook.covers(state.after(move), rules.moves)
    }
  } by {
    stays_covered(rules, outlook, state, move)
  }
}

spec fn Rules.is_goal(self, state: State) -> Bool {
  state.debts == 0 and every seat in 0..min(@shelters.size, max_people) {
    has_bit(@shelters[seat], Int(state.places[seat]))
  }
}
