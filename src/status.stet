// What's said of a source, in a scenario and on the screen: its status, and the reasons for it.
import ./event { Volume }
import ./rules { Kind, Treatment }
import ./timing { Span }

pub type Status =
  | playing(Volume)
  | lowered(Volume)
  | paused
  | waiting
  | ended
  | stopped
  | expired
  | cut

pub fn Status.is_over(self) -> Bool { self is :ended | :stopped | :expired | :cut }

// The status as it's written in a scenario and on the screen.
pub fn Status.words(self) -> Text {
  match self {
    :playing(level) => "playing {level}"
    :lowered(level) => "lowered {level}"
    :paused | :waiting | :ended | :stopped | :expired | :cut => "{self}"
  }
}

// Why a source was cut.
pub type Cutoff =
  | by(name: Text, holder: Kind, kind: Kind)  // another source, by the cell for their two kinds
  | timed_out(Span)

// A source, and the status that it has come to have. Only one that's cut has a `cutoff`, which is
// Frozen so as to take little room in all the rest.
pub data Change { name: Text, status: Status, cutoff: Frozen<Cutoff>? = none }

// Another source that's pausing, queuing or lowering this one.
pub data Reason { name: Text, kind: Kind, treatment: Treatment }
