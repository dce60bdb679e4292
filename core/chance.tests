import /tests/inputs { spread }

test "a limit is met by an upper bound that equals it" {
  risk = ChanceBounds { lower: 0.01, upper: 0.05 }
  expect risk.verdict(0.05) == :acceptable
  expect risk.verdict(0.049999999999999999) == :undecided
  expect risk.verdict(0.01) == :undecided
  expect risk.verdict(0.009999999999999999) == :unacceptable
}

test "a chance that's known exactly is never undecided" (chance: Chance, limit: Chance) {
  expect ChanceBounds { lower: chance, upper: chance }.verdict(limit) != :undecided
}

fn printed(lower: Chance, upper: Chance) -> Text { "{ChanceBounds { lower, upper }}" }

test "bounds are rounded outward when they're printed" {
  expect printed(0, 1) == "0% to 100%"
  expect printed(0.025, 0.5) == "2.5% to 50%"
  expect printed(0.123456, 0.123456) == "12.34% to 12.35%"
  expect printed(0.999999, 0.999999) == "99.99% to 100%"
  expect printed(0.000000000000000001, 0.0000012341) == "0.0000000000000001% to 0.0001235%"
}

test "printed bounds hold a chance of any size, to four digits" (bits: u64) {
  for digits in 1..=18 {
    units = Int(spread(bits) % u64(10.pow(digits)))
    [lower, "to", upper] = printed(Chance.units(units), Chance.units(units)).words().list()
      else panic("bounds print as three words")
    expect units - units / 1000 <= read_back(lower) <= units
    expect units <= read_back(upper) <= units + units / 1000
  }
}

fn read_back(text: Str) -> Int {
  percentage = Percent.read(text.trim_suffix("%")) else panic("{text} isn't a percentage")
  percentage.units
}
