// The priority table: how each kind of sound treats the others, in the front and in the rear.
import ./timing { Span }

pub type Kind = call | direction | chime | music
pub type Seats = front | rear

// A share of the user's volume setting.
pub type Percent = Int where 1 <= it <= 99

// What a source that has taken the speakers does to another.
pub type Treatment =
  | mix             // leaves it alone
  | lower(Percent)  // turns it down
  | pause           // silences it, whether or not it has begun
  | queue           // keeps it from beginning, but leaves it alone if it has begun
  | cut             // is like `pause`, but ends it if it has begun

// The rules for one kind of sound.
pub data Row {
  // How it treats each kind, in the order of `Kind.all`.
  treats: [Treatment; 4] = [:mix; 4],
  // How long after its request it's too late to play.
  expires: Span? = none,
  // How long after it began it's cut, if it's still there.
  timeout: Span? = none,
}

// The rules for the front or for the rear.
pub data Table { rows: [Row; 4] = [Row {}; 4] }

pub fn Table.row(self, kind: Kind) -> edit Row { @rows[Int(kind)] }

pub fn Table.treatment(self, holder: Kind, other: Kind) -> edit Treatment {
  @rows[Int(holder)].treats[Int(other)]
}

pub fn Table.has_timeout(self) -> Bool { @rows.any(row => row.timeout is not none) }

pub data Rules { tables: [Table; 2] = [Table {}; 2] }

pub fn Rules.for_seats(self, seats: Seats) -> edit Table { @tables[Int(seats)] }

pub fn Rules.has_timeout(self) -> Bool { @tables.any(table => table.has_timeout()) }

// **Nothing is overwritten.** Someone else's change to a cell is kept, and otherwise mine is.
spec fn is_merge<T: Exact>(was: T, mine: T, theirs: T, merged: T) -> Bool {
  merged == if theirs != was { theirs } else { mine }
}

// Merges the edits that turned `before` into `after` into these rules, in the cells that are still
// as they were in `before`.
pub fn Rules.merge_edits(edit self, before: Rules, after: Rules) {
  claim every seats: Seats {
    every kind: Kind {
      (was, mine) = (before.for_seats(seats).row(kind), after.for_seats(seats).row(kind))
      (theirs, merged) = ((old self).for_seats(seats).row(kind), @for_seats(seats).row(kind))
      is_merge(was.expires, mine.expires, theirs.expires, merged.expires)
        and is_merge(was.timeout, mine.timeout, theirs.timeout, merged.timeout)
        and every column, treatment in merged.treats {
          is_merge(was.treats[column], mine.treats[column], theirs.treats[column], treatment)
        }
    }
  }

  for seats in Seats.all {
    for kind in Kind.all {
      edit row = @for_seats(seats).row(kind)
      row.merge_edits(before.for_seats(seats).row(kind), after.for_seats(seats).row(kind))
    }
  }
}

fn Row.merge_edits(edit self, before: Row, after: Row) {
  if @expires == before.expires { @expires = after.expires }
  if @timeout == before.timeout { @timeout = after.timeout }
  for column, treatment in after.treats {
    if @treats[column] == before.treats[column] { @treats[column] = treatment }
  }
}
