// Runs generated histories on the real server and on a plain model, and compares what they show.
// The model is written from README.md, keeps just the jobs and the ratings, and calls none of the
// server's arithmetic.
import random
import time { Date }
import server/scenarios { kill, move_clock, start }
import ./scenes { admin, report, SentJob, set_rating, set_share, with_server }

type Team = atlas | cms | lhcb
type Lab = cern | ral
type JobNumber = Int where 0 <= it <= 7
type DaysAgo = Int where 0 <= it <= 45
type Hour = Int where 0 <= it <= 23
type RunTime = Int where 0 <= it <= 40 * 86_400
type CoreCount = Int where 1 <= it <= 200
type Memory = Int where 0 <= it <= 9000
type SpeedUnits = Int where 1 <= it <= 2000

data Work {
  team: Team,
  cores: CoreCount,
  memory: Memory,
  ended: DaysAgo,
  hour: Hour,
  seconds: RunTime,
}

type Step =
  | run(Lab, JobNumber, Work)
  | withdraw(Lab, JobNumber)
  | rate(Lab, DaysAgo, SpeedUnits)
  | unrate(Lab, DaysAgo)
  | pass(DaysAgo)
  | crash

type Steps = List<Step> where it.size <= 10

const day_length = 86_400
const first_day = 20_700
const march_1 = 20_878

// Two are equal, so that their ranks can be compared. In hundredths of a percent.
fn share_of(team: Team) -> Int {
  if team is :lhcb { 550 } else { 4000 }
}

data ModelJob { team: Team, cores: Int, memory: Int, start: Int, end: Int }

type Model {
  today: Int = march_1,
  jobs: Map<(Lab, Int), ModelJob> = Map(),
  speeds: Map<(Lab, Int), Int> = Map(),
}

fn Model.speed(self, lab: Lab, day: Int) -> Int {
  var since = day
  while not @speeds.has((lab, since)) { since -= 1 }
  @speeds[(lab, since)]
}

fn Model.charge(self, lab: Lab, job: ModelJob, day: Int) -> Int {
  seconds = min(job.end, (day + 1) * day_length) - max(job.start, day * day_length)
  if seconds <= 0 { return 0 }
  var cores = job.cores
  while cores * 2000 < job.memory { cores += 1 }
  cores * seconds * @speed(lab, day)
}

fn Model.charged(self, team: Team, day: Int) -> Int {
  var total = 0
  for (lab, _), job in @jobs {
    if job.team == team { total += @charge(lab, job, day) }
  }

  total
}

fn Model.usage(self, team: Team) -> Int {
  var usage = 0
  for day in first_day..=@today { usage = usage * 9 / 10 + @charged(team, day) }
  usage
}

fn date(day: Int) -> Date { Date.from_day_number(day) }

fn decimal(hundredths: Int) -> Text { "{hundredths / 100}.{(hundredths % 100).zero_pad(2)}" }

fn Model.take_step(edit self, step: Step) {
  match step {
    :run(lab, number, work) => @run(lab, number, work)
    :withdraw(lab, number) => {
      existed = @jobs.swap_remove((lab, number)) is not none
      reply = admin().delete("/sites/{lab}/jobs/{number}")
      expect reply.status() == if existed { 204 } else { 404 }
    }
    :rate(lab, ago, speed) => {
      @speeds[(lab, @today - ago)] = speed
      expect set_rating(lab.name, "{date(@today - ago)}", decimal(speed)).status() == 200
    }
    :unrate(lab, ago) => {
      existed = @speeds.swap_remove((lab, @today - ago)) is not none
      reply = admin().delete("/sites/{lab}/ratings/{date(@today - ago)}")
      expect reply.status() == if existed { 204 } else { 404 }
    }
    :pass(days) => {
      @today += days
      move_clock(24h * days)
    }
    :crash => {
      kill()
      start([])
    }
  }
}

// It's always just after 09:00 in these scenes.
fn Model.run(edit self, lab: Lab, number: Int, work: Work) {
  end = (@today - work.ended) * day_length + work.hour * 3600
  job = ModelJob {
    team: work.team,
    cores: work.cores,
    memory: work.memory,
    start: end - work.seconds,
    end,
  }

  sent = SentJob {
    id: "{number}",
    group: work.team.name,
    cores: work.cores,
    memory_mb: work.memory,
    started_at: "{Moment.from_seconds(job.start)}",
    seconds: work.seconds,
  }

  status = report(admin(), lab.name, [sent]).status()
  if @jobs.get((lab, number)) is some(earlier) {
    expect status == if earlier == job { 200 } else { 409 }
  } else if work.ended == 0 and work.hour > 9 {
    expect status == 422
  } else {
    expect status == 200
    @jobs[(lab, number)] = job
  }
}

fn Model.check_standings(self) {
  rankings = admin().get("/rankings")
  var ranks = Map<Team, Int>()
  for at in 0..3 {
    team = Team.from_name(rankings.text_at("groups.{at}.group")) else panic("an unknown group")
    ranks[team] = rankings.int_at("groups.{at}.rank")

    // The scenes' grid has a capacity of 100, and fades by a tenth.
    (usage, allowance) = (@usage(team), 100 * day_length * share_of(team) / 100 * 10)
    throttle = if usage > allowance {
      decimal((share_of(team) * allowance).ceil_div(usage))
    } else {
      "null"
    }

    expect rankings.text_at("groups.{at}.faded_usage") == decimal(usage)
    expect rankings.text_at("groups.{at}.allowance") == decimal(allowance)
    expect rankings.int_at("groups.{at}.priority")
      == (1_000_000 * allowance).ceil_div(allowance + usage)
    expect rankings.json_at("groups.{at}.throttle") == throttle

    var idle = copy self
    while idle.usage(team) > allowance { idle.today += 1 }
    expect admin().get("/groups/{team}").int_at("days_to_recover") == idle.today - @today
  }

  expect (ranks[:atlas] - ranks[:cms]).sign() == (@usage(:atlas) - @usage(:cms)).sign()
}

fn Model.check_charges(self) {
  for (lab, number), job in @jobs {
    var total = 0
    for day in first_day..=@today { total += @charge(lab, job, day) }
    expect admin().get("/sites/{lab}/jobs/{number}").text_at("total") == decimal(total)
  }

  for team in Team.all {
    var total = 0
    for day in march_1 - 28..march_1 { total += @charged(team, day) }
    expect admin().get("/groups/{team}/charges/2027-02").text_at("total") == decimal(total)
  }
}

fn compare_with_model(steps: [Step]) {
  with_server(() => {
    var model = Model {}
    for team in Team.all {
      expect set_share(team.name, decimal(share_of(team))).status() == 200
    }

    for lab in Lab.all {
      model.speeds[(lab, first_day)] = 1000
      expect set_rating(lab.name, "{date(first_day)}", "10").status() == 200
    }

    for step in steps {
      model.take_step(step)
      model.check_standings()
    }

    model.check_charges()
  })
}

test "the server agrees with a plain model" (steps: Steps) with scenarios {
  set_time_limit(5m)
  compare_with_model(steps)
}

// Generated histories are short, and their jobs seldom overlap. This one is long and crowded.
test "the server agrees with a plain model on a busy grid" with scenarios {
  set_time_limit(5m)
  var rng = random.new(2027), steps = List<Step>()
  for _ in 0..60 {
    (lab, number, ago) = (Lab.all[rng.below(2)], rng.below(8), rng.below(10))
    work = Work {
      team: Team.all[rng.below(3)],
      cores: 1 + rng.below(12),
      memory: rng.below(9000),
      ended: ago,
      hour: rng.below(24),
      seconds: rng.below(20 * day_length),
    }

    steps.push(match rng.below(12) {
      0 => :withdraw(lab, number)
      1 | 2 => :rate(lab, ago, 1 + rng.below(2000))
      3 => :unrate(lab, ago)
      4 => :pass(rng.below(4))
      5 => :crash
      else => :run(lab, number, work)
    })
  }

  compare_with_model(steps)
}
