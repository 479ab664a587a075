import test_tabs { css }
import ../pages { open_example_with_2027, open_farm, verdict }
import ../rules/farm { Farm }
import ../rules/helpers { branch_of, plain_field }
import ../rules/outline { Node }

with test_tabs

const example_verdict = "Over 12 harvests, pooling would have saved $201,888 in premiums and canceled $343,604 in claims. That’s $141,716 worse than insuring each field alone."

test "one yield in a new year doesn't change the verdict" {
  expect verdict(open_example_with_2027(["Home quarter"], 50)) == example_verdict
}

test "a year with five yields of twelve is named as left out, and its yields are kept" {
  names = ["Home quarter", "Windmill", "Grandpa's", "Oxbow", "Gravel pit"]
  tab = open_example_with_2027(names, 60)
  tab.reload()
  for part in ["Replay", "Compare", "Yields"] {
    tab.click(part)
    expect verdict(tab) == example_verdict
    expect tab.texts(css(".alert")) == [
      "Left out of the replay: 2027 (only 5 yields). A year is replayed only if at least half of the farm’s fields have a yield in it, which is 6 of 12.",
    ]
  }

  expect names.all(name => tab.value("{name} in 2027") == "60")
}

test "a sixth yield brings the year in, and only a unit with two yields is discounted" {
  names = ["Home quarter", "Windmill", "Grandpa's", "Oxbow", "Gravel pit", "Tower hill"]
  tab = open_example_with_2027(names, 60)
  tab.click("Replay")
  expect verdict(tab).starts_with(
    "Over 13 harvests, pooling would have saved $207,816 in premiums and canceled $343,604"
  )
  expect not tab.has_text(css("main"), "Left out of the replay")

  tab.click("2027: $0 paid, $0 canceled")
  expect tab.texts(css(".unit-table td:last-child")) == ["$13,832", "$25,520", "$10,800"]
}

test "a year with no yields isn't named" {
  expect open_example_with_2027([], 60).count(css(".alert")) == 0
}

test "if no year has enough yields, the page says what's needed and gives no verdict" {
  (first, left_out) = each(
    (plain_field(1, []), ""),
    (plain_field(1, [30, 0]), "Left out of the replay: 2020 (only 1 yield), 2021 (only 1 yield). "),
  )
  fields = [Node.field(first), :field(plain_field(2, [])), :field(plain_field(3, []))]
  tab = open_farm(Farm { outline: branch_of(0, "Farm", 10, fields), years: [2020, 2021, 2022] })
  for part in ["Replay", "Compare", "Fields", "Yields"] {
    tab.click(part)
    expect tab.count(css(".verdict, .winner")) == 0
    expect tab.texts(css(".alert")) == [
      "{left_out}A year is replayed only if at least half of the farm’s fields have a yield in it, which is 2 of 3.",
    ]
  }
}
