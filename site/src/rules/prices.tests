import ./currency { Currency }

test "a sign is dropped only if it's hers, and is all that's beside the number" {
  (typed, currency, written_sign, expected): (Str, Currency, Str, Text?) = each(
    ("$40", :usd, "$", "40"),
    (" 1,200.50\u{a0}$ ", :usd, "$", "1,200.50"),
    ("$.50", :usd, "$", ".50"),
    ("CA$40", :cad, "CA$", "40"),
    ("$40", :cad, "CA$", "40"),
    ("kr.40", :dkk, "DKK", "40"),
    ("40", :usd, "$", none),
    ("$", :usd, "$", none),
    ("€40", :usd, "$", none),
    ("$40$", :usd, "$", none),
    ("$40€", :usd, "$", none),
    ("40 CA$", :usd, "$", none),
    ("R$40", :zar, "ZAR", none),
  )
  expect without_sign(typed, currency, written_sign) == expected
}
