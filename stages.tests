import ./loads { Group }
import ./search { Location }

fn target(take pointers: List<Size>, offset: Size) -> Target {
  location = Location { pointers, bit_offset: 8 * offset, scalar: :unsigned(8) }
  Target { location, expected: :unsigned(8) }
}

type Slip =
  | load_left_out
  | level_left_out
  | other_field
  | other_pointer
  | other_cursor
  | cursor_overwritten
  | absent_overwritten
  | root_elsewhere
  | slot_out_of_range

// Most of these would hand back a record's address, or another field, as a reading.
test "the check passes the planner's plan, and no plan with a slip in it" {
  fields = [target([8], 0), target([16, 24], 1), target([16, 32], 2), target([], 3)]
  targets: List<Target?> = [fields[0], fields[1], fields[2], fields[3], none]
  var plan = Plan(List.filled_by(4, slot => {
    Group { pointers: fields[slot].location.pointers, loads: [Load(slot, fields[slot])] }
  }))

  expect check(plan, targets)
  match each(Slip.all) {
    :load_left_out => _ = plan.deeper[1].visits.pop()
    :level_left_out => _ = plan.deeper.pop()
    :other_field => plan.deeper[0].visits[0].loads = [Load(0, target([8], 1))]
    :other_pointer => plan.deeper[0].hops[0].offset = 32
    :other_cursor => plan.deeper[0].hops[0].from = 0
    :cursor_overwritten => plan.deeper[0].hops.reverse()
    :absent_overwritten => plan.root.visits[0].loads.push(Load(4, fields[3]))
    :root_elsewhere => plan.root_cursor = 0
    :slot_out_of_range => plan.root.hops[0].to = 5
  }

  expect not check(plan, targets)
}
