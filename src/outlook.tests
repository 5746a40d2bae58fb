fn blended(weights: Str) -> Text? {
  outlook = Outlook.read(weights) else panic("a test has a bad outlook")
  by_type = Map.of_pairs([(YearType.dry, Fraction.of(1, 2)), (YearType.wet, Fraction.of(1, 10))])
  outlook.blend(by_type)?.exact_text()
}

test "only the proportions of the weights matter" {
  expect blended(each("75/0/25", "0.75/0/0.25", "0,75/0/0,25", "9e12/0/3e12")) == "2/5"
}

test "the weight of an unknown year type isn't passed to the others" {
  expect blended("75/0.000001/25") is none
}

test "one year type may have all the weight" {
  expect blended("1/0/0") == "1/2"
  expect blended("0/0/1") == "1/10"
}

test "an outlook is three weights" {
  expect Outlook.read(each("", "1/2", "1/2/3/4", "0/0/0", "-1/1/1", "a/b/c", "45,35,20")) is none
}
