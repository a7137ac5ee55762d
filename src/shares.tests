fn parts_of(texts: [Str]) -> List<Parts> {
  to_parts(texts.map(text => parse(text) else panic("that's a share")))
}

test "fractions and percentages are read exactly" {
  expect parse("2/6") == Share.of(1, 3) and parse(" 1 / 3 ") == Share.of(1, 3)
  expect parse("12.5%") == Share.of(1, 8) and parse("100 %") == Share.of(1, 1)
  expect parse("0") == Share.of(0, 7) and parse("1") == Share.of(7, 7)
}

test "spaces around a share don't matter" {
  share = each("1/2", "1 / 2", "50%", "50 %")
  expect parse(each("", " ") + share + each("", " ")) == Share.of(1, 2)
}

test "anything else is refused" {
  expect parse(each("", "%", "1/", "1/0", "0/0", "-1/2", "-1/-2", "3/2", "2", "101%", "half"))
    is none
}

test "a share reads back as it prints" (numerator: u16, rest: u16) {
  share = Share.of(numerator, Int(numerator) + rest) else return
  expect parse("{share}") == share
}

test "shares become whole numbers of parts" {
  expect parts_of(["1/2", "1/3", "1/6"]) == [3, 2, 1]
  expect parts_of(["62.5%", "0", "3/8"]) == [5, 0, 3]
  expect parts_of(["1/1000000000", "999999999/1000000000"]) == [1, 999_999_999]
}

test "shares have to add up to the whole" {
  expect parts_of(["33.33%", "33.33%", "33.33%"]) fails :not_whole(9999, 10_000)
  expect parts_of(["2/3", "2/3"]) fails :not_whole(4, 3)
  expect parts_of([]) fails :not_whole(0, 1)
}

test "shares that are too fine are refused, and not rounded" {
  expect parts_of(["1/1000000001", "1000000000/1000000001"]) fails :too_fine
  expect parts_of(["1/2", "1/9223372036854775807"]) fails :too_fine
}

type Small = Int where 1 <= it <= 60

test "the parts are in the same proportions as the shares" (weights: List<Small>) {
  if weights.is_empty() { return }
  total = weights.sum()
  parts = to_parts(weights.map(weight => Share.of(weight, total) else panic("it's below 1")))
  for at, weight in weights { expect parts[at] * total == weight * parts.sum() }
}
