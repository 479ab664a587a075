// How numbers are written on the page.
import ../rules/field { Dollars }

pub fn dollars(amount: Dollars) -> Text {
  if amount < 0 { "−${(-amount).with_commas()}" } else { "${amount.with_commas()}" }
}

pub fn signed_dollars(amount: Dollars) -> Text {
  if amount > 0 { "+{dollars(amount)}" } else { dollars(amount) }
}

// A decimal without the zeros at the end of its fraction.
pub fn plain<D: Decimal>(number: D) -> Text {
  var text = number.text()
  while text.has('.') and (text.ends_with("0") or text.ends_with(".")) {
    text.truncate(text.size - 1)
  }

  text
}

expect [dollars(-1200), signed_dollars(0), signed_dollars(35)] == ["−$1,200", "$0", "+$35"]
