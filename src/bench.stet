// What the engineer has loaded: one table, and the scenarios that it's tried on.
import ./document { Document }
import ./replay { Replay }
import ./rules { Rules }
import ./rules_file
import ./scenario

// A scenario and its replay. The large parts are Frozen, since the state is copied at every key.
pub type Trial { pub readonly file: Frozen<Document>, pub readonly replay: Frozen<Replay> }

fn Trial.new(take file: Document, priorities: Rules) -> Trial {
  entries = file.parse(scenario.parse)
  Trial { file: Frozen.of(file), replay: Frozen.of(Replay(priorities, entries)) }
}

pub type Bench { pub readonly trials: List<Trial> }

pub fn Bench.load(rules_path: Path, scenario_paths: [Path]) -> Bench {
  priorities = Document.read(rules_path).parse(rules_file.parse)
  Bench { trials: scenario_paths.map(path => Trial(Document.read(path), priorities)) }
}
