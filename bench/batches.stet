// Times walks in batches of 100, of a long list in shuffled order. The argument is the number of
// items.
import ../probes { BoundWalk, Ending, Memory, Walk }
import ./threads { base, layout, linked, request, shuffled }

const limit = 100
const walks = 10_000

// Takes a batch for each 100 of the items, and counts those that are right. Only the last may have
// another ending than limited.
fn right_batches(bound: BoundWalk, bytes: [u8], items: [u64], last_ending: Ending) -> Int {
  var walker = bound.start(base), given = 0, right = 0
  for expected in items.chunks(limit) {
    given += expected.size
    ending: Ending = if given < items.size { :limited } else { last_ending }
    walked = walker.next_batch(Memory { base, bytes }, limit)
    if walked.addresses == expected and walked.ending == ending { right += 1 }
  }

  right
}

fn report(title: Str, run: fn() -> Int) {
  start = Clock.monotonic()
  right = run()
  Console.print("{title}: {right} right batches in {(Clock.monotonic() - start).ms()} ms")
}

fn main() {
  count = Env.args().first()?.to_int() else 1_000_000
  items = shuffled(count)
  types = layout("thread", 16, 8, 64)
  bound = Walk(types, request).bind(types)

  bytes = linked(items, 0)
  report("whole list", () => right_batches(bound, bytes, items, :complete))
  report("short walks", () => {
    List.filled_by(walks, _ => right_batches(bound, bytes, items[..2 * limit], :limited)).sum()
  })

  looping = linked(items, items[count / 2 - 1])
  report("with a loop", () => right_batches(bound, looping, items, :looped))
}
