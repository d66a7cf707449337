import system { FakeLog, FakeStdout }

test "the demo reads two versions, refuses two, and walks a list" {
  var stdout = FakeStdout.new()
  code = with Console = edit stdout, Log = FakeLog.new() { main() }
  expect code == 0
  expect stdout.out.utf8_lossy().lines() == [
    "version 1",
    "  pid                  4242",
    "  state                2",
    "  nice                 -5",
    "  uid                  1000",
    "  ticks                86400",
    "  parent->pid          1",
    "  parent->parent->pid  behind a null pointer",
    "version 2",
    "  pid                  4242",
    "  state                2",
    "  nice                 absent",
    "  uid                  1000",
    "  ticks                cannot fit",
    "  parent->pid          1",
    "  parent->parent->pid  behind a null pointer",
    "version 3",
    "  refused: pid is ambiguous: it could be byte 0 as signed(32), or byte 4 as signed(32)",
    "version 4",
    "  refused: state is required, but the running version doesn't have it",
    "children in version 1",
    "  pid 4300 at 0x1050",
    "  pid 4301 at 0x1078",
    "  complete",
    "children in version 2",
    "  pid 4300 at 0x1078",
    "  pid 4301 at 0x10b0",
    "  complete",
    "children in version 4",
    "  refused: children.next is required, but the running version doesn't have it",
  ]
}
