import ./scene { chars_that_are }

test "a line has something to read, whatever spaces and invisible characters it has" {
  for c in chars_that_are("Default_Ignorable_Code_Point") + chars_that_are("Zs") {
    for blank in ["{c}", "{c} {c}"] { expect not is_line(blank, 9) }
    expect is_line("{c}a{c}", 9)
  }
}

test "a line has no line break or control character of any kind" {
  for c in chars_that_are(each("Zl", "Zp", "Cc")) { expect not is_line("a{c}b", 9) }
}
