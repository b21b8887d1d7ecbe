// Why the paths have every run of a test, and nothing else.
part of paths

// It begins with the initial values, and assumes things only of reads.
pub spec fn Path.is_well_formed(self, litmus: Test) -> Bool {
  (every location in 0..litmus.locations.size { graphs.writes_to(@events, location, location) })
    and every each in @assumed { is_load(@events, each.load) }
}

spec fn is_load(events: [Event], at: Int) -> Bool {
  0 <= at < events.size and events[at].access is :load(_, _)
}

// The draft's run begins with this path.
spec fn Path.begins(self, litmus: Test, draft: Draft) -> Bool {
  so_far = run(litmus, draft, @done)
  so_far.events == @events and every register, load in @loads {
    so_far.registers.get(register) == (value_seen(draft, load) else 0)
  }
}

spec fn Path.is_sound(self, litmus: Test) -> Bool {
  @done <= litmus.instructions.size
    and @is_well_formed(litmus)
    and (every _, load in @loads { is_load(@events, load) })
    and every draft: Draft {
      if @fits(draft) { @begins(litmus, draft) }
    }
}
