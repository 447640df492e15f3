expect asked_for("7") == 7 and asked_for("9999") == 9999 and asked_for(none) == 1
expect after(1) == 2 and after(9999) == 1

test "anything but a whole number from 1 to 9,999 gives the first festival" {
  parameter = each("0", "-3", "2.5", "10000", "abc", "", "7x", " 7", "1e3", "18446744073709551623")
  expect asked_for(parameter) == 1
}
