// One cell of the table, and the edits that single keys make to it.
import ./explain
import ./rules { Kind, Percent, Rules, Seats, Treatment }
import ./rules_file
import ./timing { Span }

const percent_step = 5
const first_share = 50
const limit_step = 1s
const first_limit = 10s

pub type Column = treats(Kind) | expires | timeout

pub fn Column.title(self) -> Str {
  match self {
    :treats(kind) => kind.name
    :expires => "expires"
    :timeout => "timeout"
  }
}

pub const columns: [Column; 6] = [
  :treats(:call),
  :treats(:direction),
  :treats(:chime),
  :treats(:music),
  :expires,
  :timeout,
]

pub const rows: List<(Seats, Kind)> =
  Seats.all.flat_map(seats => Kind.all.map(kind => (seats, kind)))

pub data Cell { seats: Seats = :front, kind: Kind = :call, column: Column = :treats(:call) }

pub const all: List<Cell> =
  rows.flat_map(((seats, kind)) => columns.map(column => Cell { seats, kind, column }))

pub fn Cell.title(self) -> Text { "{@seats} {@kind}'s {@column.title()}" }

pub type Direction = Int where -1 <= it <= 1

// The next cell in this direction, or this one at the table's edge.
pub fn Cell.neighbor(self, down: Direction, across: Direction) -> Cell {
  row = rows.find((@seats, @kind)) else panic("every row is listed")
  column = columns.find(@column) else panic("every column is listed")
  (seats, kind) = rows.get(row + down) else return self
  Cell { seats, kind, column: columns.get(column + across) else return self }
}

// The cell as it's written in the file.
pub fn Cell.word(self, priorities: Rules) -> Text {
  table = priorities.for_seats(@seats)
  match @column {
    :treats(other) => rules_file.treatment_word(table.treatment(@kind, other))
    :expires => rules_file.limit_word(table.row(@kind).expires)
    :timeout => rules_file.limit_word(table.row(@kind).timeout)
  }
}

pub fn Cell.meaning(self, priorities: Rules) -> Text {
  table = priorities.for_seats(@seats)
  rule = match @column {
    :treats(other) => explain.rule(@kind, table.treatment(@kind, other), other)
    :expires => explain.expiry(@kind, table.row(@kind).expires)
    :timeout => explain.timeout(@kind, table.row(@kind).timeout)
  }

  "In the {@seats}, {rule}."
}

table next_treatment(treatment: Treatment) -> Treatment {
  :mix      => :lower(first_share)
  :lower(_) => :pause
  :pause    => :queue
  :queue    => :cut
  :cut      => :mix
}

fn next_limit(limit: Span?) -> Span? {
  if limit is none { first_limit } else { none }
}

// Gives the cell its next kind of value.
pub fn Cell.cycled(self, take priorities: Rules) -> Rules {
  edit row = priorities.for_seats(@seats).row(@kind)
  match @column {
    :treats(other) => row.treats[Int(other)] = next_treatment(row.treats[Int(other)])
    :expires => row.expires = next_limit(row.expires)
    :timeout => row.timeout = next_limit(row.timeout)
  }

  priorities
}

// Moves the cell's number a step up or down, if it has one and there's room.
pub fn Cell.nudged(self, take priorities: Rules, direction: Direction) -> Rules {
  edit row = priorities.for_seats(@seats).row(@kind)
  match @column {
    :treats(other) => if row.treats[Int(other)] is :lower(share) {
      row.treats[Int(other)] = :lower(Percent.of(share + percent_step * direction) else share)
    }
    :expires => row.expires = nudged_limit(row.expires, direction)
    :timeout => row.timeout = nudged_limit(row.timeout, direction)
  }

  priorities
}

fn nudged_limit(limit: Span?, direction: Direction) -> Span? {
  span = try limit
  Span.of(span + limit_step * direction) else span
}
