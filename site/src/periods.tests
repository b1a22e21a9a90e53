test "every time of a count can be typed with a colon, a point or digits alone" {
  text = clock_text(each(0..count_seconds))
  for typed in [text, text.replace(":", "."), text.replace(":", ""), " 0{text} "] {
    expect parse_clock(typed).map(clock_text) == text
  }
}

expect parse_clock("155") == 115 and parse_clock("45") == 45 and parse_clock("0") == 0
expect parse_clock("10:00") == 600

test "what isn't a time isn't read as one" {
  typed = each(
    "",
    " ",
    "soon",
    "1:75",
    "175",
    "60",
    "-0:05",
    "-5",
    "+5",
    "1:-5",
    "1:5",
    "1.5",
    "1:",
    ":",
    "1:555",
    "1:05:00",
    "1::5",
    "1 55",
    "1é",
    "9".repeat(30),
  )

  expect parse_clock(typed) is none
}
