// Runs generated histories on the real server and on a plain model, and compares what they show.
// The model is written from README.md, keeps just what the server was told, and calls none of the
// server's arithmetic.
import json { Json }
import random
import time { Date }
import server/scenarios { kill, move_clock, Reply, start }
import ./scenes { admin, names_in, report, SentJob, set_count, set_rating, set_share, with_server }

type Team = atlas | cms | lhcb
type Lab = cern | ral
type JobNumber = Int where 0 <= it <= 7
type RunNumber = Int where 1 <= it <= 3
type DaysAgo = Int where 0 <= it <= 45
type DaysAgoOrAhead = Int where -15 <= it <= 45
type Hour = Int where 0 <= it <= 23
type RunTime = Int where 0 <= it <= 40 * 86_400
type CoreCount = Int where 1 <= it <= 200
type OfferedCores = Int where 0 <= it <= 200
type Memory = Int where 0 <= it <= 9000
type SpeedUnits = Int where 1 <= it <= 2000
type Capacity = Int where 1 <= it <= 5000
type FadeUnits = Int where 1 <= it <= 10_000

// In hundredths of a percent. With only a few, two groups often have the same share, and three
// sometimes ask for more than the grid.
table Promise | units: Int {
  nothing     | 0
  least       | 1
  small       | 550
  third       | 3333
  large       | 4000
  most        | 6000
}

data Grid { capacity: Capacity, fade: FadeUnits }

// What `with_server` starts with.
const usual_grid = Grid { capacity: 100, fade: 1000 }

data Work {
  team: Team,
  cores: CoreCount,
  memory: Memory,
  ended: DaysAgo,
  hour: Hour,
  seconds: RunTime,
}

type Step =
  | run(Lab, JobNumber, Work)
  | withdraw(Lab, JobNumber, RunNumber)
  | rate(Lab, DaysAgoOrAhead, SpeedUnits)
  | unrate(Lab, DaysAgoOrAhead)
  | count(Lab, DaysAgoOrAhead, OfferedCores)
  | uncount(Lab, DaysAgoOrAhead)
  | promise(Team, Promise)
  | reconfigure(Grid)
  | pass(DaysAgo)
  | crash

type Steps = List<Step> where it.size <= 10

const day_length = 86_400
const first_day = 20_700
const march_1 = 20_878

data ModelJob { team: Team, cores: Int, memory: Int, start: Int, end: Int }

type Model {
  today: Int = march_1,
  grid: Grid = usual_grid,
  shares: Map<Team, Int> = Map(),
  jobs: Map<(Lab, Int, Int), ModelJob> = Map(),  // By site, id and run.
  speeds: Map<(Lab, Int), Int> = Map(),
  counts: Map<(Lab, Int), Int> = Map(),
}

// The value with the latest date that isn't after `day`.
fn in_force(dated: Map<(Lab, Int), Int>, lab: Lab, day: Int) -> Int? {
  var since = -1, found: Int? = none
  for (at, from), value in dated {
    if at == lab and since < from <= day {
      since = from
      found = value
    }
  }

  found
}

fn Model.speed(self, lab: Lab, day: Int) -> Int {
  in_force(@speeds, lab, day) else panic("each site is rated from the first day")
}

fn Model.offer(self, lab: Lab, day: Int) -> Int {
  (in_force(@counts, lab, day) else 0) * @speed(lab, day)
}

fn Model.is_counted(self, day: Int) -> Bool { @counts.any((key, _) => key.1 <= day) }

fn Model.capacity(self, day: Int) -> Int {
  if not @is_counted(day) { return @grid.capacity * 100 }
  max(Lab.all.sum(lab => @offer(lab, day)), 100)
}

fn Model.allowance(self, share: Int, day: Int, yesterdays: Int) -> Int {
  if not @is_counted(day) {
    return share * @grid.capacity * day_length * 100 / @grid.fade
  }

  @overnight(yesterdays) + share * @capacity(day) * day_length / 10_000
}

fn Model.charge(self, lab: Lab, job: ModelJob, day: Int) -> Int {
  seconds = min(job.end, (day + 1) * day_length) - max(job.start, day * day_length)
  if seconds <= 0 { return 0 }
  var cores = job.cores
  while cores * 2048 < job.memory { cores += 1 }
  cores * seconds * @speed(lab, day)
}

fn Model.charged_at(self, lab: Lab, team: Team, day: Int) -> Int {
  var total = 0
  for (ran_at, _, _), job in @jobs {
    if ran_at == lab and job.team == team { total += @charge(lab, job, day) }
  }

  total
}

fn Model.charged(self, team: Team, day: Int) -> Int {
  Lab.all.sum(lab => @charged_at(lab, team, day))
}

fn Model.usage(self, team: Team) -> Int {
  var usage = 0
  for day in first_day..=@today { usage = @overnight(usage) + @charged(team, day) }
  usage
}

fn Model.overnight(self, usage: Int) -> Int { usage - (usage * @grid.fade).ceil_div(10_000) }

data Standing { team: Team, share: Int, usage: Int, allowance: Int, priority: Int }

fn Model.standing(self, team: Team) -> Standing {
  (share, usage) = (@shares[team], @usage(team))
  var allowance = 0
  for day in first_day..=@today { allowance = @allowance(share, day, allowance) }
  priority = if share == 0 { 0 } else { rounded_up(1_000_000, allowance, allowance + usage) }
  Standing { team, share, usage, allowance, priority }
}

fn rounded_up(amount: Int, times: Int, over: Int) -> Int {
  Int((i128(amount) * i128(times) + i128(over - 1)) / i128(over))
}

fn date(day: Int) -> Date { Date.from_day_number(day) }

fn decimal(hundredths: Int) -> Text { "{hundredths / 100}.{(hundredths % 100).zero_pad(2)}" }

fn Model.take_step(edit self, step: Step) {
  match step {
    :run(lab, number, work) => @run(lab, number, work)
    :withdraw(lab, number, run) => {
      existed = @jobs.swap_remove((lab, number, run)) is not none
      reply = admin().delete("/sites/{lab}/jobs/{run_name(number, run)}")
      expect reply.status() == if existed { 204 } else { 404 }
    }
    :rate(lab, ago, speed) => {
      @speeds[(lab, @today - ago)] = speed
      expect set_rating(lab.name, "{date(@today - ago)}", decimal(speed)).status() == 200
    }
    :unrate(lab, ago) => {
      existed = @speeds.swap_remove((lab, @today - ago)) is not none
      reply = admin().delete("/sites/{lab}/ratings/{date(@today - ago)}")
      expect reply.status() == if existed { 204 } else { 404 }
    }
    :count(lab, ago, cores) => {
      @counts[(lab, @today - ago)] = cores
      expect set_count(lab.name, "{date(@today - ago)}", cores).status() == 200
    }
    :uncount(lab, ago) => {
      existed = @counts.swap_remove((lab, @today - ago)) is not none
      reply = admin().delete("/sites/{lab}/cores/{date(@today - ago)}")
      expect reply.status() == if existed { 204 } else { 404 }
    }
    :promise(team, promise) => {
      var total = promise.units
      for other, share in @shares {
        if other != team { total += share }
      }

      status = set_share(team.name, decimal(promise.units)).status()
      expect status == if total <= 10_000 { 200 } else { 409 }
      if total <= 10_000 { @shares[team] = promise.units }
    }
    :reconfigure(grid) => {
      @grid = grid
      start(["CAPACITY={grid.capacity}", "DAILY_FADE={decimal(grid.fade)}"])
    }
    :pass(days) => {
      @today += days
      move_clock(24h * days)
    }
    :crash => {
      kill()
      start([])
    }
  }
}

// It's always just after 09:00 in these scenes.
fn Model.run(edit self, lab: Lab, number: Int, work: Work) {
  end = (@today - work.ended) * day_length + work.hour * 3600
  job = ModelJob {
    team: work.team,
    cores: work.cores,
    memory: work.memory,
    start: end - work.seconds,
    end,
  }

  sent = SentJob {
    id: "{number}",
    group: work.team.name,
    cores: work.cores,
    memory_mb: work.memory,
    started_at: "{Moment.from_seconds(job.start)}",
    seconds: work.seconds,
  }

  reply = report(admin(), lab.name, [sent])
  runs = @jobs.filter_map((key, run) => if (key.0, key.1) == (lab, number) { run } else { none })
  if runs.has(job) {
    expect reply.body == `{"recorded":0,"repeated":1,"reruns":[]}`
  } else if not runs.all(run => run.is_over_before(job) or job.is_over_before(run)) {
    expect reply.status() == 409
  } else if work.ended == 0 and work.hour > 9 {
    expect reply.status() == 422
  } else {
    var run = 1  // No history here is long enough to run out of names.
    while @jobs.has((lab, number, run)) { run += 1 }
    @jobs[(lab, number, run)] = job
    expect reply.int_at("recorded") == 1 and reply.int_at("repeated") == 0
    expect reply.json_at("reruns") == if run == 1 { "[]" } else { "[\"{number}~{run}\"]" }
  }
}

fn ModelJob.is_over_before(self, later: ModelJob) -> Bool {
  @start < later.start and @end <= later.start
}

fn run_name(number: Int, run: Int) -> Text {
  if run == 1 { "{number}" } else { "{number}~{run}" }
}

fn Model.check_standings(self) {
  standings = Team.all.map(team => @standing(team)).sorted_by(it => (-it.priority, it.usage))
  rankings = admin().get("/rankings")
  expect rankings.int_at("groups.size") == 3 and rankings.text_at("date") == "{date(@today)}"
  expect rankings.text_at("capacity") == decimal(@capacity(@today))
  expect rankings.json_at("daily_fade") == decimal(@grid.fade)
  for at, standing in standings {
    first_of_tie =
      standings.find_where(it => (it.priority, it.usage) == (standing.priority, standing.usage))
    expect rankings.int_at("groups.{at}.rank") - 1 == first_of_tie
    check_standing(rankings, "groups.{at}.", standing)

    var left = standing.usage, allowance = standing.allowance, days = 0
    while left > allowance {
      days += 1
      left = @overnight(left)
      allowance = @allowance(standing.share, @today + days, allowance)
    }

    own = admin().get("/groups/{standing.team}")
    check_standing(own, "", standing)
    expect own.json_at("daily_fade") == decimal(@grid.fade)
    expect own.int_at("days_to_recover") == days
    expect own.json_at("recovers_on")
      == if days == 0 { "null" } else { "\"{date(@today + days)}\"" }
  }

  // The spec's own rule, without the README's formulas.
  for at, better in standings {
    expect standings[at..].all(worse => worse.share != better.share or worse.usage >= better.usage)
  }
}

fn check_standing(reply: Reply, path: Str, standing: Standing) {
  Standing { team, share, usage, allowance, priority } = standing
  throttle = if usage > allowance { decimal(rounded_up(share, allowance, usage)) } else { "null" }
  expect reply.text_at("{path}group") == team.name
  expect reply.json_at("{path}share") == decimal(share)
  expect reply.text_at("{path}faded_usage") == decimal(usage)
  expect reply.text_at("{path}allowance") == decimal(allowance)
  expect reply.int_at("{path}priority") == priority
  expect reply.json_at("{path}throttle") == throttle
}

// No history here has more than a page of runs.
fn Model.check_list(self, lab: Lab) {
  names = @jobs.keys().filter(key => key.0 == lab).map(key => run_name(key.1, key.2))
  expect names_in(admin().get("/sites/{lab}/jobs")) == names.sorted()
}

fn Model.check_charges(self) {
  for (lab, number, run), job in @jobs {
    var total = 0
    for day in first_day..=@today { total += @charge(lab, job, day) }
    reply = admin().get("/sites/{lab}/jobs/{run_name(number, run)}")
    expect reply.text_at("total") == decimal(total) and reply.text_at("group") == job.team.name
  }

  for team in Team.all {
    @check_month(team, "2027-01", march_1 - 59, 31)
    @check_month(team, "2027-02", march_1 - 28, 28)
    @check_month(team, "2027-03", march_1, 31)
  }

  for lab in Lab.all {
    @check_delivery(lab, "2027-01", march_1 - 59, 31)
    @check_delivery(lab, "2027-02", march_1 - 28, 28)
    @check_delivery(lab, "2027-03", march_1, 31)
  }
}

fn Model.check_delivery(self, lab: Lab, month: Str, first: Int, days: Int) {
  var lines = List<ShownDay>(), all_offered = 0, all_charged = 0
  for day in first..min(first + days, @today + 1) {
    offered = @offer(lab, day) * day_length
    charged = Team.all.sum(team => @charged_at(lab, team, day))
    if offered == 0 and charged == 0 { continue }
    all_offered += offered
    all_charged += charged
    lines.push(ShownDay { date: date(day), offered: decimal(offered), charged: decimal(charged) })
  }

  reply = admin().get("/sites/{lab}/delivery/{month}")
  expect json.decode<List<ShownDay>>(reply.json_at("days")) == lines
  expect reply.text_at("offered") == decimal(all_offered)
  expect reply.text_at("charged") == decimal(all_charged)
}

data ShownDay is Json { date: Date, offered: Text, charged: Text }

fn Model.check_capacity(self, day: Int) {
  reply = admin().get("/capacity/{date(day)}")
  uncounted = Lab.all.filter(lab => in_force(@counts, lab, day) is none).map(lab => lab.name)
  expect reply.text_at("capacity") == decimal(@capacity(day))
  expect reply.json_at("uncounted") == json.encode(uncounted)
}

fn Model.check_month(self, team: Team, month: Str, first: Int, days: Int) {
  var lines = List<Text>(), total = 0
  for lab in Lab.all {
    for day in first..first + days {
      (charge, speed) = (@charged_at(lab, team, day), @speed(lab, day))
      if charge == 0 { continue }
      total += charge
      lines.push("{lab} {date(day)} {charge / speed} {decimal(speed)} {decimal(charge)}")
    }
  }

  reply = admin().get("/groups/{team}/charges/{month}")
  shown = json.decode<List<ShownCharge>>(reply.json_at("charges"))
  expect shown.map(it => "{it.site} {it.date} {it.core_seconds} {it.speed} {it.charge}") == lines
  expect reply.text_at("total") == decimal(total)
}

type TwoPlaces = Decimal(2)

data ShownCharge is Json {
  site: Text,
  date: Text,
  core_seconds: Int,
  speed: TwoPlaces,
  charge: Text,
}

fn compare_with_model(grid: Grid, steps: [Step]) {
  with_server(() => {
    var model = Model {}
    if grid != usual_grid { model.take_step(:reconfigure(grid)) }

    // Two start out equal, so that usage alone decides between them.
    for team in Team.all {
      model.take_step(:promise(team, if team is :lhcb { :small } else { :large }))
    }

    for lab in Lab.all {
      model.speeds[(lab, first_day)] = 1000
      expect set_rating(lab.name, "{date(first_day)}", "10").status() == 200
    }

    for step in steps {
      model.take_step(step)
      model.check_standings()
    }

    model.check_charges()
    for lab in Lab.all { model.check_list(lab) }
    for (_, from) in model.counts.keys() + model.speeds.keys() {
      for day in max(from - 1, first_day)..=from { model.check_capacity(day) }
    }
  })
}

test "the server agrees with a plain model" (grid: Grid, steps: Steps) with scenarios {
  set_time_limit(5m)
  compare_with_model(grid, steps)
}

test "the server agrees with a plain model where memory tips a job into another core"
    with scenarios {
  var steps = List<Step>()
  for number, memory in [2000, 2001, 2048, 2049, 4096, 4097, 8192, 8193] {
    work = Work { team: :atlas, cores: 1, memory, ended: 1, hour: 3, seconds: day_length }
    steps.push(:run(:cern, number, work))
  }

  compare_with_model(usual_grid, steps)
}

// Generated histories are short, and their jobs seldom overlap. This one is long and crowded.
fn busy_history() -> List<Step> {
  var rng = random.new(2027), steps = List<Step>()
  for _ in 0..60 {
    (lab, number, ago) = (Lab.all[rng.below(2)], rng.below(8), rng.below(10))
    work = Work {
      team: Team.all[rng.below(3)],
      cores: 1 + rng.below(12),
      memory: rng.below(9000),
      ended: ago,
      hour: rng.below(24),
      seconds: rng.below(20 * day_length),
    }

    steps.push(match rng.below(12) {
      0 => :withdraw(lab, number, 1)
      1 | 2 => :rate(lab, ago, 1 + rng.below(2000))
      3 => :unrate(lab, ago)
      4 => :pass(rng.below(4))
      5 => :crash
      else => :run(lab, number, work)
    })
  }

  steps
}

test "the server agrees with a plain model on a busy grid" with scenarios {
  set_time_limit(5m)
  compare_with_model(usual_grid, busy_history())
}

test "the server agrees with a plain model while shares and settings change" with scenarios {
  set_time_limit(5m)
  var rng = random.new(5), steps = List<Step>()
  for at, step in busy_history() {
    steps.push(step)
    if at % 2 == 0 {
      steps.push(:promise(Team.all[rng.below(3)], Promise.all[rng.below(Promise.all.size)]))
    }

    if at % 10 == 5 {
      fade = [1, 37, 10_000, 9999, 250, 3333][at / 10]
      steps.push(:reconfigure(Grid { capacity: 1 + rng.below(300), fade }))
    }
  }

  compare_with_model(Grid { capacity: 7, fade: 1250 }, steps)
}

test "the server agrees with a plain model while the sites grow, shrink and go down"
    with scenarios {
  set_time_limit(5m)
  var rng = random.new(14), steps = List<Step>()
  for step in busy_history() {
    (lab, ago) = (Lab.all[rng.below(2)], rng.below(12) - 6)
    steps.push(step)
    steps.push(match rng.below(8) {
      0 | 1 => :uncount(lab, ago)
      2 => :count(lab, ago, 0)
      3 => :rate(lab, ago, 1 + rng.below(2000))
      4 => :promise(Team.all[rng.below(3)], Promise.all[rng.below(Promise.all.size)])
      else => :count(lab, ago, rng.below(15))
    })
  }

  compare_with_model(Grid { capacity: 30, fade: each(37, 1000, 10_000) }, steps)
}

// Runs are whole hours on one day, so they often touch, overlap or start together.
test "the server agrees with a plain model while one job is rerun, resent and withdrawn"
    with scenarios {
  set_time_limit(5m)
  var rng = random.new(17), steps = List<Step>()
  for at in 0..100 {
    lab = Lab.all[rng.below(2)]
    work = Work {
      team: Team.all[rng.below(3)],
      cores: 1 + rng.below(12),
      memory: rng.below(9000),
      ended: 1,
      hour: rng.below(10),
      seconds: rng.below(3) * 3600,
    }

    steps.push(match rng.below(4) {
      0 => :withdraw(lab, 1, 1 + rng.below(3))
      1 if at > 0 => steps[rng.below(at)]
      else => :run(lab, 1, work)
    })
  }

  compare_with_model(usual_grid, steps)
}
