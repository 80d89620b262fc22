type Few = Int where 0 <= it <= 7
type Step = add | remove(Few)

test "it finds an older ticket just when a list would" (steps: List<Step>) {
  var set = TicketSet.new(), model = List<Int>()
  for at, step in steps {
    match step {
      :add => {
        set.add(Ticket(at))
        model.push(at)
      }
      :remove(back) => {
        set.remove(Ticket(at - back))
        model.retain(number => number != at - back)
      }
    }

    for limit in 0..=at + 1 {
      expect set.has_older_than(Ticket(limit)) == model.any(number => number < limit)
    }
  }
}
