expect hides_a_line("# a\r1,2,3,4") and hides_a_line("1,2,3,4 #\r5,6,7,8\r")

test "a CR hides nothing before a comment, or at the end of one" {
  expect not hides_a_line(each("1,2,3,4", "1\r,2\r,3\r,4\r# pasted", "# a\r", "# a\r\r \t"))
}
