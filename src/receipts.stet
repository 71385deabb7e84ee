// What a site is told of its report.
//
// A retry gets the reply that the store kept, and once half of the memory is in use the store keeps
// none of over 2,000 bytes. A receipt's names can take a hundred times that. So a report's change
// replies with a byte for each job, and the receipt is made from those and the report's own ids.
import json { Json }
import ./reporting { Outcome }
import ./runs

// For each job, the number of the run that it was stored as, or 0 if it was a repeat.
pub data Outcomes is Json { numbers: List<u8> }

pub fn Outcomes.add(edit self, outcome: Outcome) {
  @numbers.push(match outcome {
    :recorded(number) => u8(number)
    :repeated => 0
  })
}

pub fn Outcomes.recorded(self) -> Int { @numbers.count(number => number > 0) }

pub data Receipt is Json { recorded: Int, repeated: Int, reruns: List<Text> }

pub fn Outcomes.receipt(self, ids: [Text]) -> Receipt {
  require ids.size == @numbers.size

  var reruns = List<Text>()
  for at, number in @numbers {
    if number > 1 { reruns.push(runs.name_of(ids[at], number)) }
  }

  Receipt { recorded: @recorded(), repeated: ids.size - @recorded(), reruns }
}

expect json.encode(Outcomes { numbers: List.filled(1000, u8(100)) }).size < 1500
