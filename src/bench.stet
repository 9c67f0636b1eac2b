// What the engineer has loaded: one table, and the scenarios that it's tried on.
import ./document { Document }
import ./replay { Replay }
import ./rules { Rules }
import ./rules_file
import ./scenario { Entry }

// A scenario and its replay. The large parts are Frozen, since the state is copied at every key.
pub type Trial {
  pub readonly file: Frozen<Document>,
  entries: Frozen<List<Entry>>,
  pub readonly replay: Frozen<Replay>,
}

fn Trial.new(take file: Document, priorities: Rules) -> Trial {
  entries = Frozen.of(file.parse(scenario.parse))
  Trial { file: Frozen.of(file), entries, replay: Frozen.of(Replay(priorities, entries.value)) }
}

fn Trial.try_rules(edit self, priorities: Rules) {
  @replay = Frozen.of(Replay(priorities, @entries.value))
}

pub type Bench {
  // The table as it's in the file, and as it's been edited.
  pub readonly saved_priorities: Rules,
  pub readonly priorities: Rules,
  pub readonly trials: List<Trial>,
}

pub fn Bench.load(rules_path: Path, scenario_paths: [Path]) -> Bench {
  priorities = Document.read(rules_path).parse(rules_file.parse)
  trials = scenario_paths.map(path => Trial(Document.read(path), priorities))
  Bench { saved_priorities: priorities, priorities, trials }
}

pub fn Bench.has_edits(self) -> Bool { @priorities != @saved_priorities }

// Replays every scenario under these rules, without saving them.
pub fn Bench.try_rules(edit self, priorities: Rules) {
  if priorities == @priorities { return }
  @priorities = priorities
  for edit trial in @trials { trial.try_rules(priorities) }
}
