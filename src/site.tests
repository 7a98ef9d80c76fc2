const here = Site { domain: Domain("alias.example") }

test "no way of writing a mailbox has it begin as a command, a file or an option does" {
  start = each("|", "/", "-")
  for written in [
    "{start}x",
    "\"{start}x\"",
    "\"\\{start}x\"",
    "@relay.example:{start}x",
    " {start}x",
  ] {
    expect here.parse_target(each("{written}@home.example", "<{written}@Home.example.>")) is none
  }
}

test "any other valid mailbox is accepted, and so is an alias that begins with a dash" {
  for code in 0..128 {
    char = Char(u8(code))
    for local in ["{char}x", "x{char}x"] {
      is_valid = smtp.Address.parse("{local}@home.example") is not none
      is_plain = local[..1] is not ("|" | "/" | "-")
      expect (here.parse_target("{local}@home.example") is not none) == (is_valid and is_plain)
    }
  }

  expect here.parse_target("-x@alias.example") == Target.alias(Name("-x"))
}
