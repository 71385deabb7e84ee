// What a site is told of its report, and what's kept so that a retry is told the same.
//
// The store keeps a write's reply for a day, under its idempotency key, and gives that to a retry
// without running the write again. But once half of the memory is in use it keeps none of over
// 2,000 bytes, and a receipt's names can take a hundred times that. So a report has two replies:
//
// - The kept reply is `Outcomes`, which has a byte for each job. No site sees it.
// - The receipt is made from that and the report's own ids, for the first try and each retry alike.
//   A retry has the same ids, since the store refuses a different body under a used key.
import json { Json }
import server/http { Response }
import ./reporting { Outcome }
import ./runs

// For each job, the number of the run that it was stored as, or 0 if it was a repeat.
pub type Outcomes { numbers: List<u8> }
Outcomes is Json

// The next release will read what this one kept, and the largest report's has to be kept too.
expect json.encode(Outcomes { numbers: [1, 0, 2] }) == `{"numbers":"AQAC"}`
expect json.encode(Outcomes { numbers: List.filled(1000, u8(100)) }).size < 1500

pub fn Outcomes.new() -> Outcomes { Outcomes { numbers: [] } }

pub fn Outcomes.add(edit self, outcome: Outcome) {
  @numbers.push(match outcome {
    :recorded(number) => u8(number)
    :repeated => 0
  })
}

pub fn Outcomes.recorded(self) -> Int { @numbers.count(number => number > 0) }

pub fn Outcomes.reply_to_keep(self) -> Response { http.json_of(200, self) }

// Turns the kept reply into the receipt for the report that has these ids.
pub fn reply_to_send(take kept: Response, ids: [Text]) -> Response {
  body = kept.bytes()?.utf8() else panic("a report's reply is plain JSON")

  // The releases that had no `GET /sites/:site/jobs`, up to commit 6e51bfc, kept the receipt
  // itself. A retry may still get one of those in the day after an upgrade.
  outcomes = json.try_decode<Outcomes>(body) else return kept

  reply = http.json_of(200, outcomes.receipt(ids))
  if kept.is_repeat { reply.as_repeat() } else { reply }
}

data Receipt is Json { recorded: Int, repeated: Int, reruns: List<Text> }

fn Outcomes.receipt(self, ids: [Text]) -> Receipt {
  require ids.size == @numbers.size

  var reruns = List<Text>()
  for at, number in @numbers {
    if number > 1 { reruns.push(runs.name_of(ids[at], number)) }
  }

  Receipt { recorded: @recorded(), repeated: ids.size - @recorded(), reruns }
}
