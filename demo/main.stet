// Pieces together a January in the life of one account, from a backup, a patchy trail and the
// record as it stands today.

import fragments { Evidence, Field }
import time

fn january(day: Int) -> Moment {
  time.parse("2026-01-{day.zero_pad(2)}T00:00:00Z") else panic("January has no day {day}")
}

fn gather() -> Evidence {
  balance = Field { record: "account 7", name: "balance" }
  status = Field { record: "account 7", name: "status" }
  var evidence = Evidence()

  evidence.add("backup", january(1), balance, :held(:number(100)))
  evidence.add("e1", january(3), balance, :added(40))
  evidence.add("e2", january(3), balance, :added(-15))
  evidence.add("e3", january(20), balance, :changed(:number(200), :number(180)))
  evidence.add("e4", january(27), balance, :added(10))
  evidence.add("today", january(31), balance, :held(:number(185)))

  evidence.add("backup", january(1), status, :held(:text("trial")))
  evidence.add("e5", january(4), status, :changed(:text("in review"), :text("active")))
  evidence.add("e6", january(4), status, :changed(:text("trial"), :text("in review")))
  evidence.add("e7", january(17), status, :set(:text("frozen")))
  evidence.add("e8", january(17), status, :set(:text("overdue")))
  evidence.add("e9", january(22), status, :set(:text("active")))
  evidence.add("today", january(31), status, :held(:text("active")))

  // Logging was off from the 10th to the 15th.
  evidence.declare_complete(january(1), january(10))
  evidence.declare_complete(january(15), january(31))
  evidence
}

fn main() {
  past = gather().reconstruct()
  for day in [5, 12, 18, 25] {
    Console.print("January {day}")
    for (name, answer) in past.record_at("account 7", january(day)) {
      ids = answer.evidence.map(fragment => fragment.id).join(", ")
      Console.print("  {name} is {answer.verdict} [{ids}]")
    }
  }

  Console.print("Gaps")
  for gap in past.gaps { Console.print("  {gap}") }

  Console.print("Ties")
  for tie in past.ties { Console.print("  {tie}") }
}
