// A set of tickets that always knows its oldest, whatever order they leave in.

must only panic explicitly

import ./events { Ticket }

internal type TicketSet {
  pub readonly members: Set<Ticket> = Set(),
  // Oldest first. Taking one ticket out of the middle would be slow, so those that have left stay
  // here until they reach the front, or until `add` finds that they're most of it.
  queue: Deque<Ticket> = Deque(),
}
  claim every ticket in @members { @queue.items().has(ticket) }
  claim if @queue.first() is some(oldest) { @members.has(oldest) }
  claim every later in 0..@queue.size {
    every earlier in 0..later { @queue.items()[earlier] < @queue.items()[later] }
  }

internal fn TicketSet.new() -> TicketSet { TicketSet {} }

internal fn TicketSet.add(edit self, ticket: Ticket) {
  proved require @is_all_before(ticket)

  if @queue.size > 2 * @members.size { @queue.retain(other => @members.has(other)) }
  @members.add(ticket)
  @queue.push_back(ticket)
}

internal fn TicketSet.remove(edit self, ticket: Ticket) {
  claim never panics
  claim terminates
  claim every other: Ticket {
    @members.has(other) == (other != ticket and old @members.has(other))
  }

  claim every other in @queue { old @queue.items().has(other) }

  if not @members.swap_remove(ticket) { return }
  while @queue.first() is some(oldest) and not @members.has(oldest) {
    decreases @queue.size

    _ = @queue.pop_front()
  }
}

internal fn TicketSet.has_older_than(self, ticket: Ticket) -> Bool {
  claim result == any member in @members { member < ticket }

  @queue.first() is some(oldest) and oldest < ticket
}

// Whether this ticket is newer than all that the set remembers.
internal spec fn TicketSet.is_all_before(self, ticket: Ticket) -> Bool {
  every earlier in @queue { earlier < ticket }
}
