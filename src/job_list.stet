// The operator's list of jobs, as it's written in JSON.
import json { Json }
import ./victims { Importance }

pub type Name = Text
  where not it.is_blank() and not it.char_list().any(c => c.is_unsafe_to_print()),
    "must be printable, and not blank"

pub type Pid = Int where it > 1

pub data Entry {
  name: Name,
  pid: Pid,
  importance: Importance = 1,
  is_protected: Bool = false,
  checkpoint: Path? = none,
}

pub Entry is Json { is_protected as "protected" }

pub data JobList { jobs: List<Entry> }
  where Set.of(jobs.map(job => job.name)).size == jobs.size, "two jobs have the same name"

pub JobList is Json
