test "a group's members may be set apart by any spaces" {
  :change(:switch(group)) = parse(" TAKE  left=cam\tright=- ") else panic("that's a TAKE")
  expect group.size == 2 and group["left"] == "cam" and group["right"] is none
}

expect parse(each("", "take a=b", "GET / HTTP/1.1")) fails BadLine.unknown_command

expect parse(
  each("TAKE", "TAKE a", "TAKE a=", "TAKE =b", "TAKE a=b=c", "TAKE -=b", "TAKE a=é")
) fails BadLine.bad_arguments

expect parse(each("PATH", "PATH a b", "STATUS a")) fails BadLine.bad_arguments
expect parse("TAKE a=b a=b") fails BadLine.named_twice("a")

expect parse(
  each("SAVE", "SAVE a=b", "SAVE ../a", "SAVE s a=", "SAVE s =b", "SAVE s -", "SAVE s a=b=c")
) fails BadLine.bad_arguments

expect parse(
  "{each("RECALL", "FORGET", "SCENE")} {each("", "a b", "-")}"
) fails BadLine.bad_arguments

expect parse("SCENES a") fails BadLine.bad_arguments
expect parse(each("SAVE s a a", "SAVE s a=- a")) fails BadLine.named_twice("a")

expect parse(
  "{each("DISABLE", "ENABLE")} {each("", "a b", "-", "a=b")}"
) fails BadLine.bad_arguments

expect parse("DISABLED a") fails BadLine.bad_arguments

test "whatever follows TAKE, a complaint is one printable line" (rest: List<u8>) {
  _ = parse(concat(["TAKE ", rest])) catch bad_line {
    complaint = complaint_line(bad_line)
    expect complaint.trim_suffix("\n").bytes.all(byte => byte is ' '..='~')
  }
}
