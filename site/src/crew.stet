// The marshal's runners, and the jobs that he has given them.
import json { Json }
import unicode
import ./moves { Id }

pub const max_runners = 12

pub type RunnerId = Int

pub const first_runner: RunnerId = 1

pub data Runner { key id: RunnerId, name: Text }

// Who got a group, and how many sheets had been handed out by then.
pub data Assignment { runner: RunnerId, sheet_count: Int }

pub type Crew {
  pub readonly runners: List<Runner> = [Runner { id: first_runner, name: "Runner 1" }],
  // They may still hold sheets.
  pub readonly removed: List<Runner> = [],
  // The last giving of each group. Unlike a sheet, that can be undone. sharing.stet keeps this.
  pub given: Map<Id, Assignment> = Map(),
}
  claim 1 <= @runners.size <= max_runners
  // allow(slow-guard): There are 12 runners at most.
  claim every j in 0..@runners.size {
    every i in 0..j { @runners[i].id != @runners[j].id }
  }

pub Runner is Json
pub Assignment is Json { sheet_count as "turn" }
pub Crew is Json

pub fn Crew.new() -> Crew { Crew {} }

pub fn Crew.has(self, id: RunnerId) -> Bool { @runners.any(runner => runner.id == id) }

// A removed runner's name may have gone to someone else.
pub fn Crew.label(self, runner: Runner) -> Text {
  if @has(runner.id) { runner.name } else { "{runner.name} (removed)" }
}

pub table Objection | sentence: Str {
  blank             | "A runner needs a name."
  repeated          | "Another runner has that name."
}

// What's wrong with this name for a new runner, or for the one who's being renamed.
pub fn Crew.objection(self, name: Str, renamed: RunnerId? = none) -> Objection? {
  if unicode.trim(name).is_empty() { return :blank }
  wanted = unicode.name_key(name)
  is_taken = @runners.any(it => it.id != renamed and unicode.name_key(it.name) == wanted)
  if is_taken { :repeated } else { none }
}

// His id is higher than `above`, since a sheet may still name a runner whose adding was undone.
pub fn Crew.add(edit self, name: Str, above: RunnerId = 0) {
  if @runners.size == max_runners or @objection(name) is not none { return }
  highest = (@runners + @removed).map(runner => runner.id).max() else first_runner
  @runners.push(Runner { id: max(highest, above) + 1, name: unicode.trim(name) })
}

pub fn Crew.rename(edit self, id: RunnerId, name: Str) {
  if @objection(name, renamed: id) is not none { return }
  at = @runners.find_where(runner => runner.id == id) else return
  @runners[at].name = unicode.trim(name)
}

pub fn Crew.remove(edit self, id: RunnerId) {
  if @runners.size == 1 { return }
  at = @runners.find_where(runner => runner.id == id) else return
  @removed.push(@runners.remove(at))
}
