expect parse_request("RUN r-1 ann.1 20000") == some(:run("r-1", "ann.1", 20_000))

test "a malformed request is refused" {
  line = each("", "RUN", "run r a 1", "RUN r a 0", "RUN r a 20001", "RUN r a -1", "RUN r a/b 1")
  expect parse_request(line) is none
}

test "an amendment has two frame numbers or zeros, and up to 20,000 lines" {
  expect parse_request("AMEND r a 0 0 0") == some(:amend("r", "a", 0, 0, 0))
  expect parse_request("AMEND r a 20001 3 20000") == some(:amend("r", "a", 20_001, 3, 20_000))

  rest = each("1 2", "1 2 20001", "-1 2 0", "1 -2 0", "1 2 -1", "1 a 0", "1 2 0 0")
  expect parse_request("AMEND r a {rest}") is none
}

test "an image needs a frame from 1 up, a size within the limit, and a whole checksum" {
  checksum = "ab".repeat(32)
  expect parse_request("IMAGE r a 1 f 67108864 {checksum}") == some(:image(ImageLine {
    reel: "r",
    run: "a",
    number: 1,
    signature: :mark(15),
    size: 64 << 20,
    checksum: [0xab; 32],
  }))

  rest = each("0 f 9 {checksum}", "1 f 0 {checksum}", "1 f 67108865 {checksum}", "1 f 9 abab")
  expect parse_request("IMAGE r a {rest}") is none
}

test "every signature and sharpness can be sent" (mark: u64, sharpness: Sharpness) {
  frame = parse_frame("{mark.hex(each(1, 16))} {sharpness}")
  expect frame == Frame { signature: :mark(mark), sharpness }
}

expect parse_frame("blank") == blank_frame
expect parse_frame("FFFFFFFFFFFFFFFF 1")?.signature == some(:mark(u64.max_value()))

test "a malformed frame is refused" {
  line = each("", "a", "g 1", "a 65536", "a -1", "a 1 1", "blank 1", "10000000000000000 1")
  expect parse_frame(line) is none
}
