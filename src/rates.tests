fn rate(text: Str) -> Rate { parse(text) else panic("that's a rate") }

test "reads a record or a percentage" {
  expect parse("14/20") == Rate { landed: 14, attempts: 20 }
  expect parse("0/3") == Rate { landed: 0, attempts: 3 }
  expect parse("70%") == Rate { landed: 70, attempts: 100 }
  expect parse(each("", "7", "0.7", "0/0", "3/2", "-1/2", "1/", "101%", "%", "1/1000001")) is none
}

test "charges for the misses that come with each landing" {
  expect rate("100%").retry_time(3_000) == 0
  expect rate("1/2").retry_time(3_000) == 3_000
  expect rate("1/4").retry_time(3_000) == 9_000
  expect rate("3/4").retry_time(2_000) == 667
  expect rate("0/9").retry_time(3_000) is none
  expect rate("1/1000000").retry_time(86_400_000) == 86_399_913_600_000
}

test "a percentage isn't rounded to never or always" {
  expect ["0/5", "1/999", "2/3", "998/999", "5/5"].map(text => rate(text).percent_text())
    == ["0%", "<1%", "67%", ">99%", "100%"]
}
