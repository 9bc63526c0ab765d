test "reads seconds, minutes and hours" {
  expect parse("0") == 0
  expect parse("4.5") == 4_500
  expect parse("90.05") == 90_050
  expect parse("1:02.250") == 62_250
  expect parse("1:02:03") == 3_723_000
  expect parse("24:00:00") == day
}

test "refuses what isn't a time of at most a day" {
  expect parse(each("", "-1", "+1", "4.", ".5", "4.5s", "1.2345", "1.2.3", "1e3")) is none
  expect parse(each("1:2", "1:60", ":30", "1:00:00:00", "24:00:00.001")) is none
  expect parse(each("9223372036854775807", "99999999999999999999")) is none
}

test "writes a time as a timer does" {
  expect format(0) == "0:00.000"
  expect format(62_050) == "1:02.050"
  expect format(3_599_999) == "59:59.999"
  expect format(3_600_000) == "1:00:00.000"
}

test "a time reads back as it was written" (millis: Millis) {
  expect parse(format(millis)) == millis
}
