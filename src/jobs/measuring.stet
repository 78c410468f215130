// Takes the readings that a choice goes by.
part of jobs

pub data Measurement { reading: Reading, pid: Int, basis: Basis }

spec fn resident_bytes(jobs: [Job], resident: Residency) -> Int {
  jobs.sum(job => resident.of_all(job.family.living()))
}

// A quick figure that's never less than the total of `measure`. The two claims meet at
// `resident_bytes`.
pub fn Jobs.memory_ceiling(self) -> Int {
  claim every resident: Residency {
    if succeeds and kernel.ceilings_cover(resident) { result >= resident_bytes(@running, resident) }
  }

  var total = 0
  for job in @running { total += memory.ceiling_bytes(job.family.living()) }

  total
}

spec fn Measurement.is_of(self, entry: Entry) -> Bool {
  @reading.name == entry.name
    and @reading.importance == entry.importance
    and @reading.is_protected == entry.is_protected
}

fn Job.measure(self, processes: ProcessTable) -> Measurement {
  claim if succeeds { result.is_of(@entry) and result.pid == @entry.pid }
  claim every resident: Residency {
    if succeeds and kernel.shares_are_within(resident) {
      result.reading.memory_bytes <= resident.of_all(@family.living())
    }
  }

  living = @family.living()
  memory_bytes = memory.private_bytes(living, processes)
  can_signal = living.all(it => not @out_of_reach.has(it.id) and kernel.can_signal(it))
  @measurement(memory_bytes, can_signal)
}

fn Job.measurement(self, memory_bytes: Size, can_signal: Bool) -> Measurement {
  (unsaved_ms, basis) = @progress.unsaved()
  reading = Reading {
    name: @entry.name,
    memory_bytes,
    unsaved_ms,
    importance: @entry.importance,
    is_protected: @entry.is_protected,
    can_signal,
  }

  Measurement { reading, pid: @entry.pid, basis }
}

pub fn Jobs.measure(self) -> List<Measurement> {
  // Each job has one reading, under the name by which it would be stopped.
  claim if succeeds {
    result.size == @running.size and every at, job in @running { result[at].is_of(job.entry) }
  }

  claim every resident: Residency {
    if succeeds and kernel.shares_are_within(resident) {
      result.sum(job => job.reading.memory_bytes) <= resident_bytes(@running, resident)
    }
  }

  var measured = List<Measurement>()
  for job in @running { measured.push(job.measure(@processes)) }

  measured
}

// The readings so far, by each job's name and pid. Those say which job it is under any list.
pub type Readings { by_job: Map<(Text, Int), Reading> }

pub fn Readings.of(measured: [Measurement]) -> Readings {
  claim every it in measured { result.by_job.has((it.reading.name, it.pid)) }
  claim every key, reading in result.by_job {
    any it in measured { it.reading == reading and key == (it.reading.name, it.pid) }
  }

  Readings { by_job: Map.of(measured, it => ((it.reading.name, it.pid), it.reading)) }
}

fn Job.key(self) -> (Text, Int) { (@entry.name, @entry.pid) }

// Adds a reading for each job that the list has added since the others were measured.
pub fn Jobs.measure_added(self, known: Readings) -> Readings {
  // Every job then has one, and the others are as they were.
  claim if succeeds {
    (every job in @running { result.by_job.has(job.key()) })
      and every key, reading in known.by_job { result.by_job.get(key) == reading }
  }

  // Each new one comes from measuring its own job.
  claim if succeeds {
    every key, reading in result.by_job {
      known.by_job.has(key)
        or any Job.measure(job, _) returned made { key == job.key() and reading == made.reading }
    }
  }

  var by_job = copy known.by_job
  for job in @running {
    if not by_job.has(job.key()) { by_job[job.key()] = job.measure(@processes).reading }
  }

  Readings { by_job }
}

spec fn is_lowered(current: Measurement, job: Job, known: Readings) -> Bool {
  any memory.ceiling_bytes(members) returned ceiling {
    members == job.family.living()
      and known.by_job.get(job.key()) is some(earlier)
      and current.reading.memory_bytes == min(earlier.memory_bytes, ceiling)
  }
}

// Measuring a large pool takes seconds, so its readings may be out of date by the end, and another
// try would be no better. This is quick. It leaves out the jobs that have ended or been dropped,
// and holds each of the others to its ceiling and to its entry in the list in force.
pub fn Jobs.recheck(edit self, known: Readings) -> List<Measurement> {
  claim before memory.ceiling_bytes(_) { Jobs.update_processes returned _ }

  // Each job that's left keeps its one reading, under the name by which it would be stopped.
  claim if succeeds {
    result.map(it => it.reading.name)
      == @running.filter(job => known.by_job.has(job.key())).map(job => job.entry.name)
  }

  // The harm: no reading is of a job that has ended, goes by an older list, or has more memory than
  // its job's processes were just found to have.
  claim if succeeds {
    every it in result {
      any job in @running {
        not job.has_ended() and it.is_of(job.entry) and is_lowered(it, job, known)
      }
    }
  }

  @update_processes()  // The ceiling has to cover a worker that has replaced a measured one.

  var current = List<Measurement>()
  for job in @running {
    earlier = known.by_job.get(job.key()) else continue
    memory_bytes = min(earlier.memory_bytes, memory.ceiling_bytes(job.family.living()))
    current.push(job.measurement(Size(memory_bytes), earlier.can_signal))
  }

  current
}
