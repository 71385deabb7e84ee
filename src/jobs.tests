fn job(start: Timestamp, seconds: Seconds, cores: Cores = 1, memory_mb: Megabytes = 0) -> Job {
  Job("atlas", cores, memory_mb, start, seconds)
}

fn spread(job: Job) -> List<(Int, Int)> {
  job.pieces().map(piece => (Int(piece.day), Int(piece.core_seconds)))
}

test "a long job is cut at each midnight" {
  expect spread(job(86_000, 400 + 86_400 + 7, cores: 2)) == [(0, 800), (1, 172_800), (2, 14)]
}

test "a job that starts or ends at midnight has no empty piece" {
  expect spread(job(86_400, 86_400)) == [(1, 86_400)]
  expect spread(job(86_399, 2)) == [(0, 1), (1, 1)]
  expect spread(job(500, 0)) == []
}

test "memory is billed as the cores that it keeps others from using" {
  expect job(0, 1, cores: 8, memory_mb: 16_384).billed_cores == 8
  expect job(0, 1, cores: 8, memory_mb: 16_385).billed_cores == 9
  expect job(0, 1, cores: 8, memory_mb: 0).billed_cores == 8
}

test "the largest job adds up" {
  largest = job(221_845_391_999, 366 * 86_400, cores: 1_000_000, memory_mb: 2_000_000_000)
  expect largest.pieces().size == 367
  expect largest.pieces().sum(piece => piece.core_seconds) == 31_622_400_000_000
}
