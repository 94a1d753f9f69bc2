import unicode

test "every letter of every script counts, but for six blanks, and nothing else does" {
  blanks = [0x115f, 0x1160, 0x3164, 0xffa0, 0x13441, 0x13442]
  for code in 0..=0x10ffff {
    c = Char.of(u32(code)) else continue
    expect has_visible_letter("1 {c}.") == (unicode.is_letter(c) and not blanks.has(code))
  }
}
