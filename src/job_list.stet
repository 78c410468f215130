// The operator's list of jobs, as it's written in JSON, and how one list differs from another.
import json { Json }
import unix
import ./victims { Importance }

pub type Name = Text
  where not it.is_blank() and not it.char_list().any(c => c.is_unsafe_to_print()),
    "must be printable, and not blank"

pub type Pid = Int where it > 1

pub table SaveSignal | kind: unix.SignalKind {
  usr1               | :usr1
  usr2               | :usr2
}

pub SaveSignal is Json {
  usr1 as "USR1"
  usr2 as "USR2"
}

pub data Entry {
  name: Name,
  pid: Pid,
  importance: Importance = 1,
  is_protected: Bool = false,
  checkpoint: Path? = none,
  save_signal: SaveSignal? = none,
} where save_signal is none or checkpoint is not none, "a save_signal needs a checkpoint"

pub Entry is Json { is_protected as "protected" }

pub data JobList { jobs: List<Entry> }
  where Set.of(jobs.map(job => job.name)).size == jobs.size, "two jobs have the same name"

pub JobList is Json

pub fn Entry.has_same_checkpoint(self, other: Entry) -> Bool {
  @checkpoint?.display() == other.checkpoint?.display()
}

// A list's entries, by name.
pub type Roster { pub readonly by_name: Map<Text, Entry> }
  claim every name, entry in @by_name { entry.name == name }

pub fn Roster.new(entries: [Entry]) -> Roster {
  claim every _, entry in result.by_name { entries.has(entry) }
  claim every entry in entries { result.by_name.has(entry.name) }

  var by_name = Map<Text, Entry>()
  for entry in entries { by_name[entry.name] = entry }
  Roster { by_name }
}

pub spec fn Roster.has(self, entry: Entry) -> Bool { @by_name.get(entry.name) == entry }

pub fn Roster.entries(self) -> List<Entry> { @by_name.values() }

// This list's entry for the same job as another list's entry.
pub fn Roster.counterpart(self, other: Entry) -> Entry? {
  claim (result is not none) == (@by_name.get(other.name)?.pid == other.pid)
  claim if result is some(entry) {
    @has(entry) and entry.name == other.name and entry.pid == other.pid
  }

  entry = try @by_name.get(other.name)
  if entry.pid == other.pid { entry } else { none }
}

// The entries that have no counterpart in `other`.
pub fn Roster.without(self, other: Roster) -> List<Entry> {
  claim every entry in result {
    @has(entry) and other.by_name.get(entry.name)?.pid != entry.pid
  }

  @entries().filter(entry => other.counterpart(entry) is none)
}

// Each of these is sorted. A name with a new pid is both removed and added.
pub data Change { added: List<Name> = [], removed: List<Name> = [], changed: List<Name> = [] }

pub fn Change.is_empty(self) -> Bool { self == Change {} }

fn sorted_names(entries: [Entry]) -> List<Name> { entries.map(entry => entry.name).sorted() }

pub fn Roster.change_to(self, next: Roster) -> Change {
  changed = @entries().filter(entry => {
    later = next.counterpart(entry) else return false
    later.importance != entry.importance
      or later.is_protected != entry.is_protected
      or later.save_signal != entry.save_signal
      or not later.has_same_checkpoint(entry)
  })

  Change {
    added: sorted_names(next.without(self)),
    removed: sorted_names(@without(next)),
    changed: sorted_names(changed),
  }
}
