// A queue of events that's cheap to copy. Every move copies one, since the worker that gives a
// partner up keeps its handover until there's a receipt.
import ./accounts { Event }

const chunk_size = 256

// Copies share their chunks, and a change copies at most the last one.
pub type Backlog {
  pub readonly size: Size = 0,
  pub readonly events: ProofOnly<List<Event>> = proof_only([]),  // What it holds, as a plain list.
  chunks: Deque<Frozen<List<Event>>> = Deque(),
  removed: Size = 0,  // How many events of the first chunk have left the queue.
}
  claim @size == @events.size and @removed < chunk_size
  claim (@chunks.size - 1) * chunk_size < @removed + @size <= @chunks.size * chunk_size
  claim every c in 0..@chunks.size {
    @chunks[c].size == min(chunk_size, @removed + @size - c * chunk_size)
  }
  claim every c in 0..@chunks.size {
    every i in 0..@chunks[c].size {
      c * chunk_size + i < @removed or @events.get(c * chunk_size + i - @removed) == @chunks[c][i]
    }
  }

pub fn Backlog.new() -> Backlog {
  claim result.size == 0

  Backlog {}
}

pub fn Backlog.first(self) -> Event {
  require @size > 0
  claim result == @events[0]

  @chunks[0][@removed]
}

pub fn Backlog.push(edit self, event: Event) {
  claim @events == old @events + [event]

  if @removed + @size == @chunks.size * chunk_size { @chunks.push_back(Frozen.of(List<Event>())) }
  @chunks[@chunks.size - 1].edit_value(chunk => chunk.push(event))
  @size += 1
  @events = proof_only(@events + [event])
}

pub fn Backlog.remove_first(edit self) {
  require @size > 0
  claim @events == (old @events)[1..]

  @size -= 1
  @events = proof_only(@events[1..])
  @removed += 1
  if @removed == chunk_size {
    spec before = @chunks
    @chunks.pop_front()
    prove every c in 0..@chunks.size { identical(@chunks[c], before[c + 1]) }
    @removed = 0
  }
}

test "a backlog keeps its order across chunks, and a copy isn't changed with it" {
  count = each(1, chunk_size - 1, chunk_size, chunk_size + 1, 3 * chunk_size)
  var backlog = Backlog.new()
  for number in 1..=count { backlog.push(Event { number, invoice: "" }) }

  var kept = copy backlog
  for number in 1..=2 * count {
    expect backlog.first().number == number
    backlog.remove_first()
    backlog.push(Event { number: count + number, invoice: "" })
  }

  kept.push(Event { number: 0, invoice: "" })
  for number in 1..=count {
    expect kept.first().number == number
    kept.remove_first()
  }

  expect kept.size == 1 and kept.first().number == 0
}
