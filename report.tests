// Checks the text of a report that has this as its label, a name and a policy's reason.
fn expect_shown(given: Str) {
  var shown = ""
  for char in given.chars {
    match char {
      '\n' => shown.add(`\n`)
      '\r' => shown.add(`\r`)
      else => shown.push_char(char)
    }
  }

  missing = ReportLine {
    name: given,
    outcome: :missing,
    size: none,
    advice: none,
    old_budget: none,
    new_budget: none,
  }

  doubted = ReportLine { ..missing, outcome: :set_aside, size: 5, advice: :suspicious(given) }
  expect Report { build: given, passed: false, lines: [missing, doubted] }.text()
    == "{shown}: failed\n{shown}: missing\n{shown}: set aside, size 5, no budget ({shown})"
}

test "line breaks are escaped wherever they are" (pieces: List<Text>) {
  expect_shown(pieces.join(each("\n", "\r", "\r\n", "\n\r", `\n`)))
}

test "every other character stays as it is" {
  var text = ""
  for code in 0..=0x10ffff {
    if Char.of(u32(code)) is some(char) { text.push_char(char) }
  }

  expect_shown(text)
}
