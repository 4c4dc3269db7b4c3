// The terms in which the simulation claims that a run has no more events than its scenario has due.
part of simulation

spec fn events_in(journal: [Entry]) -> Int {
  journal.count(entry => entry.happening is :published(_, _))
}

// How many events an action at this time leads to by the deadline.
spec fn events_from(action: Action, at: Int, all: [Events], deadline: Int) -> Int {
  :publish(series, left) = action else return 0
  events = all.get(series) else return 0
  due_from(at, left, events.every_ms, deadline)
}

// The events that have been published, and those that will be by the deadline.
spec fn World.events_by(self, deadline: Int) -> Int {
  events_in(@journal)
    + @agenda.items().sum(next => events_from(next.action, next.at, @scenario.events, deadline))
}

// Whether the run has gained the events of this action, and no others.
spec fn World.adds(self, before: World, at: Int, action: Action) -> Bool {
  identical(@scenario, before.scenario) and every deadline: Int {
    if deadline >= before.now {
      @events_by(deadline)
        == before.events_by(deadline) + events_from(action, at, @scenario.events, deadline)
    }
  }
}

spec fn World.adds_no_events(self, before: World) -> Bool {
  identical(@scenario, before.scenario)
    and every deadline: Int { @events_by(deadline) == before.events_by(deadline) }
}
