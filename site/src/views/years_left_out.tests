import test_tabs
import ../pages { open_example_with_2027, verdict }

with test_tabs

const example_verdict = "Over 12 harvests, pooling would have saved $201,888 in premiums and canceled $343,604 in claims. That’s $141,716 worse than insuring each field alone."

test "one yield in a new year doesn't change the verdict" {
  expect verdict(open_example_with_2027(["Home quarter"], 50)) == example_verdict
}
