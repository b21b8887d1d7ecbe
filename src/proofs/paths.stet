// Why the paths have every run of a test, and nothing else.
part of paths

// It begins with the initial values, and assumes things only of reads.
pub spec fn Path.is_well_formed(self, litmus: Test) -> Bool {
  (every location in 0..litmus.locations.size { graphs.writes_to(@events, location, location) })
    and every each in @assumed { is_load(@events, each.load) }
}

// The draft's run begins with this path.
spec fn Path.begins(self, litmus: Test, draft: Draft) -> Bool {
  so_far = run(litmus, draft, @done)
  so_far.events == @events and every register, load in @loads {
    so_far.registers.get(register) == (value_seen(draft, load) else 0)
  }
}

spec fn Path.is_sound(self, litmus: Test) -> Bool {
  @done <= litmus.instructions.size
    and @is_well_formed(litmus)
    and (every _, load in @loads { is_load(@events, load) })
    and every draft: Draft {
      if @fits(draft) { @begins(litmus, draft) }
    }
}

pub spec fn Path.is_kept_by(self, draft: Draft, choice: Choice) -> Bool {
  every each in @assumed {
    if choice.question == :source(each.load) {
      passes(each.comparison, value_written(draft, choice.store))
    }
  }
}

// The guards hold at this point of every run that fits the path.
spec fn Path.passes_all(self, litmus: Test, guards: [Guard]) -> Bool {
  every draft: Draft {
    every guard in guards {
      if @fits(draft) {
        passes(guard.comparison, run(litmus, draft, @done).registers.get(guard.register))
      }
    }
  }
}
