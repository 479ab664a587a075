// How numbers are written on the page.
import ../rules/field { Dollars, Price, Tenths }
import ../rules/replay { Season }

pub fn dollars(amount: Dollars) -> Text {
  if amount < 0 { "−${(-amount).with_commas()}" } else { "${amount.with_commas()}" }
}

pub fn signed_dollars(amount: Dollars) -> Text {
  if amount > 0 { "+{dollars(amount)}" } else { dollars(amount) }
}

pub fn dollars_and_cents(cents: Int) -> Text {
  if cents < 0 { return "−{dollars_and_cents(-cents)}" }
  "{dollars(cents / 100)}.{(cents % 100).zero_pad(2)}"
}

// A rounded amount for where there's little room, such as "$4.5k" or "$120k".
pub fn short_dollars(amount: Dollars) -> Text {
  if amount < 0 { return "−{short_dollars(-amount)}" }
  if amount < 1000 { return "${amount}" }
  if amount < 9950 { return "${plain(Tenths.units((amount + 50) / 100))}k" }
  if amount < 999_500 { return "${(amount + 500) / 1000}k" }
  "${plain(Tenths.units((amount + 50_000) / 100_000))}M"
}

// What became of a year's losses.
pub fn loss_parts(season: Season) -> Text {
  parts = "{dollars(season.payout)} paid, {dollars(season.canceled)} canceled"
  if season.deducted == 0 { parts } else { "{parts}, {dollars(season.deducted)} deductible" }
}

// Shows a tenth of a cent only if the price has one.
pub fn unit_price(price: Price) -> Text {
  text = "${price}"
  text.strip_suffix("0") else text
}

// A decimal without the zeros at the end of its fraction.
pub fn plain<D: Decimal>(number: D) -> Text {
  var text = number.text()
  while text.has('.') and (text.ends_with("0") or text.ends_with(".")) {
    text.truncate(text.size - 1)
  }

  text
}

expect [dollars(-1200), signed_dollars(0), signed_dollars(35)] == ["−$1,200", "$0", "+$35"]

expect [123_405, 0, -7].map(cents => dollars_and_cents(cents)) == ["$1,234.05", "$0.00", "−$0.07"]

expect [999, 4450, 9950, 120_499, 999_500, -2_340_000].map(amount => short_dollars(amount))
  == ["$999", "$4.5k", "$10k", "$120k", "$1M", "−$2.3M"]
