// What the engineer has loaded: one table, and the scenarios that it's tried on.
import ./document { Document }
import ./impact { Impact }
import ./replay { Replay }
import ./rules { Rules }
import ./rules_file
import ./scenario { Entry }

// A scenario and its replay. The large parts are Frozen, since the state is copied at every key.
pub type Trial {
  pub readonly file: Frozen<Document>,
  entries: Frozen<List<Entry>>,
  // Under the rules as they're in the file, and as they've been edited.
  baseline: Frozen<Replay>,
  pub readonly replay: Frozen<Replay>,
  pub readonly impact: Impact = :same,
}
  claim scenario.are_in_order(@entries.value)

fn Trial.new(take file: Document, saved_priorities: Rules) -> Trial {
  entries = Frozen.of(file.parse(scenario.parse))
  baseline = Frozen.of(Replay(saved_priorities, entries.value))
  Trial { file: Frozen.of(file), entries, baseline, replay: baseline }
}

fn Trial.try_rules(edit self, priorities: Rules) {
  @replay = Frozen.of(Replay(priorities, @entries.value))
  @impact = impact.between(@baseline.value, @replay.value)
}

pub type Bench {
  rules_document: Document,
  // The table as it's in the file, and as it's been edited.
  pub readonly saved_priorities: Rules,
  pub readonly priorities: Rules,
  pub readonly trials: List<Trial>,
}

pub fn Bench.load(rules_path: Path, scenario_paths: [Path]) -> Bench {
  Bench(Document.read(rules_path), scenario_paths.map(path => Document.read(path)))
}

fn Bench.new(take rules_document: Document, scenario_documents: [Document]) -> Bench {
  priorities = rules_document.parse(rules_file.parse)
  trials = scenario_documents.map(file => Trial(file, priorities))
  Bench { rules_document, saved_priorities: priorities, priorities, trials }
}

// Reads all the files again. An edited cell keeps its edit, unless it has changed in the file too.
pub fn Bench.reloaded(self) -> Bench {
  var fresh = Bench(@rules_document.reloaded(), @trials.map(trial => trial.file.reloaded()))
  var edited = copy fresh.priorities
  edited.merge_edits(@saved_priorities, @priorities)
  fresh.try_rules(edited)
  fresh
}

// The name of the scenario's file, or its whole path if another has that name too.
pub fn Bench.name_of(self, trial: Trial) -> Text {
  name = trial.file.name()
  if @trials.count(other => other.file.name() == name) > 1 { return trial.file.path.display() }
  name
}

pub fn Bench.has_edits(self) -> Bool { @priorities != @saved_priorities }

// Replays every scenario under these rules, without saving them.
pub fn Bench.try_rules(edit self, priorities: Rules) {
  if priorities == @priorities { return }
  @priorities = priorities
  for edit trial in @trials { trial.try_rules(priorities) }
}

pub fn Bench.save_rules(edit self) {
  @rules_document.save(rules_file.rewrite(@rules_document.text, @priorities))
  @saved_priorities = @priorities
  for edit trial in @trials {
    trial.baseline = trial.replay
    trial.impact = :same
  }
}

pub fn Bench.save_scenario(edit self, index: Size, text: Str) {
  _ = scenario.parse(text)  // Never save what couldn't be loaded again.
  var file = @trials[index].file.value
  file.save(text)
  @trials[index] = Trial(file, @saved_priorities)
  if @has_edits() { @trials[index].try_rules(@priorities) }
}
