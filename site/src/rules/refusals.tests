test "a notice names what was entered, if that's known, and then gives the reason" {
  subjects: List<Subject?> = [
    none,
    some(:yield("North", 2025)),
    some(:detail("North", :price)),
    some(:detail("North", :acres)),
    some(:detail("North (Oats)", :land)),
    some(:block),
    some(:unnamed),
  ]
  expect subjects.map(subject => Refusal { reason: "No.", subject }.notice()) == [
    "No.",
    "North’s yield in 2025 was refused. No.",
    "North’s price was refused. No.",
    "North’s acres were refused. No.",
    "North (Oats)’s Land was refused. No.",
    "That block was refused. No.",
    "That was refused. No.",
  ]
}
