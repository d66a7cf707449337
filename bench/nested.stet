// Times the check of a description in which each record holds the following one, and then of one in
// which the last also holds the first. The argument is the number of records.
import ../probes { Layout, Member, Record }

fn time_check(records: [Record]) {
  start = Clock.monotonic()
  verdict = verdict_on(records)
  Console.print("{verdict} in {(Clock.monotonic() - start).ms()} ms")
}

fn verdict_on(records: [Record]) -> Text {
  _ = Layout(records) catch problem { return "{problem}" }
  "accepted"
}

fn holding(number: Int) -> Member { :field("inner", 0, :record("r{number}")) }

fn main() {
  count = Env.args().first()?.to_int() else 1_000_000
  var records = List.filled_by(count, number => {
    member: Member = if number < count - 1 {
      holding(number + 1)
    } else {
      :field("pid", 0, :signed(32))
    }

    Record { name: "r{number}", size: 8, members: [member] }
  })

  time_check(records)
  records[count - 1].members.push(holding(0))
  time_check(records)
}
