import fragments { Fact, Field, Refusal }
import ../bench/shorthand { at }
import ./accounts { account, balance, branch, late_and_held, on_day, row, set_to, status }
import ./helpers { known }

test "a row's entries take its id and number, and count like any others" {
  var evidence =
    account([row("a", [("balance", :added(5))], -7), row("b", [("balance", :added(1))], day: 4)])
  expect evidence.add("a", at(4), balance, :added(1)) fails :duplicate_id(_, "a")
  past = evidence.reconstruct()
  expect on_day(past, balance, 4) == known(106)
  cited = past.value_at(balance, at(4)).evidence
  expect cited.map(each => each.source) == [:single, :numbered_row(-7), :row]
  expect cited.map(each => each.sequence()) == [none, -7, none]
  expect "{cited[1]}" == "a: had 5 added at {at(3)}, number -7"
}

test "a bad row is refused whole, and says why" {
  north = set_to("north")
  cases: List<(Text, List<(Text, Fact)>, Refusal)> = [
    ("c", [], :empty_row("account", "c")),
    ("c", [("balance", :added(1)), ("balance", :added(2))], :repeated_field(balance, "c")),
    ("c", [("balance", :added(1)), ("status", :held(:text("late")))], :backup_in_row(status, "c")),
    ("a", [("branch", north)], :duplicate_row("account", "a")),
    ("backup", [("branch", north), ("status", north)], :duplicate_id(status, "backup")),
    (
      "c",
      [("branch", north), ("balance", :set(:number(1 << 63)))],
      :number_too_large(balance, "c"),
    ),
  ]

  var evidence = account(late_and_held()), refusals = List<Refusal>()
  before = evidence.reconstruct()
  for (id, entries, _) in cases {
    evidence.add_row(id, at(3), "account", entries) catch refusal { refusals.push(refusal) }
  }

  expect refusals == cases.map(each => each.2)
  after = evidence.reconstruct()
  expect after.fields == [balance, status] and after.ties == before.ties and after.gaps.is_empty()
  for day in 0..=6 {
    expect after.record_at("account", at(day)) == before.record_at("account", at(day))
  }

  // A refused row's id is still free, and so is one that only another record has.
  evidence.add_row("c", at(3), "account", [("balance", :added(1))])
  evidence.add_row("a", at(3), "other", [("branch", north)])
  expect evidence.reconstruct().fields.has(Field { record: "other", name: "branch" })
}

test "a row's refusal prints as one line" {
  field = Field { record: "x", name: "y" }
  expect "{Refusal.empty_row("x\n", "a")}" == "row a of x\u{fffd} has no entries"
  expect "{Refusal.duplicate_row("x", "a\n")}" == "x already has a row with the id a\u{fffd}"
  expect "{Refusal.repeated_field(field, "a\n")}" == "row a\u{fffd} names x.y twice"
  expect "{Refusal.backup_in_row(field, "a\n")}"
    == "row a\u{fffd} gives x.y a backup's value, and not a change"
}
