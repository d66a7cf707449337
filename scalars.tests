test "a float and a pointer print as a person would expect" {
  expect "{Reading.float(0.75)} {Reading.pointer(0x10f0)}" == "0.75 0x10f0"
}
