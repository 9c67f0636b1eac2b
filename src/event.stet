// What can happen to the speakers: the events in a scenario, and the passing of time.
import ./rules { Kind }
import ./timing { Span }

pub type Volume = Int where 0 <= it <= 100

pub type Times = Int where 2 <= it <= 1000

// How often a request is made. `times` counts the first.
pub data Rhythm { interval: Span, times: Times }

// When the request is made again for the `count`th time, if it's first made at `start`.
pub fn Rhythm.repeat_at(self, start: Duration, count: Int) -> Duration { start + @interval * count }

pub fn Rhythm.last_repeat_at(self, start: Duration) -> Duration { @repeat_at(start, @times - 1) }

// A source's request to be heard. With no `length`, it lasts until it's ended or stopped. `within`
// is its own limit on how late it may be played. A zone ignores `rhythm`, since each repeat reaches
// it as a new start.
pub data Request { kind: Kind, length: Span? = none, within: Span? = none, rhythm: Rhythm? = none }

pub type Event =
  | start(Text, Request)  // starts over, if that source is already there
  | end(Text)             // by the source itself
  | stop(Text)            // by the user
  | volume(Kind, Volume)
  | wait_until(Duration)

// A line can't ask for a wait. Time only passes between lines.
pub type Command = Event where it is not :wait_until(_)
