// Times a walk of a long list in shuffled order, whose last item points back at the middle one. The
// argument is the number of items.
import ../probes { Memory, Walk }
import ./threads { base, layout, linked, request, shuffled }

fn main() {
  count = Env.args().first()?.to_int() else 1_000_000
  items = shuffled(count)
  bytes = linked(items, items[count / 2 - 1])
  bound = Walk(layout("thread", 4, 0, 32), request, [:item("lwp")]).bind(layout("lwp", 16, 8, 64))
  start = Clock.monotonic()
  walked = bound.walk(Memory { base, bytes }, base, Size.largest())
  elapsed = Clock.monotonic() - start

  order = if walked.addresses == items { "in list order" } else { "not the list's" }
  Console.print("{walked.addresses.size} items, {order}, {walked.ending}")
  Console.print("{elapsed.ms()} ms")
}
