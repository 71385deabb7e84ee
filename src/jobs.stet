// A finished job, and how its work is spread over the days that it ran.
import server/store
import ./units { Day }

pub const seconds_per_day = 86_400

// A job is billed for one core for each this much memory, if that's more than its own cores.
const mb_per_core = 2048

pub type Cores = Int where 1 <= it <= 1_000_000
pub type Megabytes = Int where 0 <= it <= 2_000_000_000
pub type Seconds = Int where 0 <= it <= 366 * seconds_per_day

// Seconds since 1970, up to the start of the year 9000.
pub type Timestamp = Int where 0 <= it <= 221_845_392_000

pub data Job {
  group: Text,
  cores: Cores,
  memory_mb: Megabytes,
  start: Timestamp,
  seconds: Seconds,

  // Fixed when the job is accepted, so that a new rule for memory doesn't reprice it.
  billed_cores: Cores,
}

pub Job is store.Row {
  version = 2

  fn upgrade(take job: JobV1) -> Job {
    // The ledger has these jobs at the fewest cores that cover their own and 2,000 MB each.
    claim result.billed_cores >= result.cores and result.billed_cores * 2000 >= result.memory_mb
    claim result.billed_cores == result.cores or (result.billed_cores - 1) * 2000 < result.memory_mb

    Job {
      group: job.group,
      cores: job.cores,
      memory_mb: job.memory_mb,
      start: job.start,
      seconds: job.seconds,
      billed_cores: max(job.cores, job.memory_mb.ceil_div(2000)),
    }
  }
}

// A job as it was saved before it had its billed cores.
data JobV1 { group: Text, cores: Cores, memory_mb: Megabytes, start: Timestamp, seconds: Seconds }
pub JobV1 is store.Row

// A job that's reported now.
pub fn Job.new(
  group: Text,
  cores: Cores,
  memory_mb: Megabytes,
  start: Timestamp,
  seconds: Seconds,
) -> Job {
  Job { group, cores, memory_mb, start, seconds, billed_cores: cores_to_bill(cores, memory_mb) }
}

// Whether the site said the same of both, however each is billed.
pub fn Job.repeats(self, earlier: Job) -> Bool {
  Job { ..self, billed_cores: earlier.billed_cores } == earlier
}

// Whether the two can't be different runs of one job.
pub fn Job.clashes_with(self, other: Job) -> Bool {
  @start == other.start or (@start < other.end() and other.start < @end())
}

pub fn Job.end(self) -> Int { @start + @seconds }

pub fn Job.first_day(self) -> Day { @start / seconds_per_day }

// The fewest cores that cover both a job's own and its memory.
pub fn cores_to_bill(cores: Cores, memory_mb: Megabytes) -> Cores {
  claim result >= cores and result * 2048 >= memory_mb
  claim result == cores or (result - 1) * 2048 < memory_mb

  // Nobody pays extra for asking for 2 GB a core.
  claim if memory_mb <= cores * 2 * 1024 { result == cores }

  max(cores, memory_mb.ceil_div(mb_per_core))
}

// The job's total, before any rating is applied.
pub fn Job.core_seconds(self) -> Size { @billed_cores * @seconds }

// How much of `day` the job was running for.
pub spec fn Job.seconds_on(self, day: Int) -> Int {
  midnight = day * 86_400
  max(min(@start + @seconds, midnight + 86_400) - max(@start, midnight), 0)
}

// The part of a job that ran on one day.
pub data Piece { day: Day, core_seconds: Size }

// Cuts the job at each midnight, and returns its pieces in order. A job of no length has none.
pub fn Job.pieces(self) -> List<Piece> {
  claim result.sum(piece => piece.core_seconds) == @core_seconds()
  claim every i, piece in result { piece.day == @first_day() + i }
  claim every piece in result {
    piece.core_seconds > 0 and piece.core_seconds == @billed_cores * @seconds_on(piece.day)
  }

  claim every day: Int {
    if @seconds_on(day) > 0 { 0 <= day - @first_day() < result.size }
  }

  cores = @billed_cores
  var pieces = List<Piece>(), from: Int = @start, day: Int = @first_day()
  while from < @end() {
    // There is a piece for each day so far.
    invariant day == @first_day() + pieces.size
    invariant from == if pieces.is_empty() { @start } else { min(day * seconds_per_day, @end()) }

    // The pieces so far cover just the time up to `from`, which ends as the job's end.
    invariant pieces.sum(piece => piece.core_seconds) == cores * (from - @start)

    until = min((day + 1) * seconds_per_day, @end())
    pieces.push(Piece { day, core_seconds: cores * (until - from) })
    from = until
    day += 1
  }

  pieces
}
