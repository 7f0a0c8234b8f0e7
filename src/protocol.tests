expect parse("SUBMIT film 1000000000 253402300799 s3://in")
  == :command(:submit("film", Order { work: 1_000_000_000, deadline: 253_402_300_799 }, "s3://in"))

expect parse("SUBMIT film 1") fails :args
expect parse("FAIL t1 out of memory") fails :args
expect parse("") fails :unknown
expect parse([0xff]) fails :unknown

test "a number or a word that's out of range is rejected" {
  line = each(
    "SUBMIT film 0 5 x",
    "SUBMIT film -1 5 x",
    "SUBMIT film 1000000001 5 x",
    "SUBMIT film 99999999999999999999 5 x",
    "SUBMIT film 1 1800000000000 x",
    "SUBMIT film 1 5 {"x".repeat(16_385)}",
    "STATUS {"x".repeat(65)}",
    "STATUS café",
    "FAIL t1 {"x".repeat(65)}",
    "FAIL t1 café",
    "EXTEND t1 -1",
    "EXTEND t1 253402300800",
    "CAP bad -1",
    "CAP bad 1000000000000001",
    "BUDGET 1.50",
    "WORK ann spot 1 1",
    "WORK ann cheap 1000001 1",
    "WORK ann cheap 1 0",
    "BUDGET 1000000000000001",
  )
  expect parse(line) fails :bad
}

test "no line makes the parser panic" (line: List<u8>) {
  _ = parse(line) catch _ {}
}
