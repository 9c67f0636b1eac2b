// The statuses that expectations are judged by.
part of replay

// For each of the seats, the latest status of every source so far.
pub type Board { statuses: [Map<Text, Status>; 2] = [Map(), Map()] }

fn Board.status(self, seats: Seats, name: Str) -> Status? { @statuses[Int(seats)].get(name) }

// The sources in the car whose status isn't the one on this board.
fn Board.news(self, car: Car) -> List<Outcome> {
  var news = List<Outcome>()
  for seats in Seats.all {
    for position, status in car.zone(seats).statuses() {
      name = car.zone(seats).sounds.key_at(position)
      if @status(seats, name) != status { news.push(Outcome { seats, name, status }) }
    }
  }

  news
}

fn Board.post(edit self, outcomes: [Outcome]) {
  for outcome in outcomes { @statuses[Int(outcome.seats)][outcome.name] = outcome.status }
}
