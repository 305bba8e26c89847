import ./samples { Sample, all_below, all_samples, exact, folder, need }

test "an empty policy allows nothing" {
  expect not compile([]).allows(need(each(Access.all), each("", "/", "/a")))
}

test "the tree agrees with the list of rules" (chosen: List<(Sample, policy.Scope)>) {
  rules = chosen.map(((sample, scope)) => match scope {
    :exact => exact(sample.use.access, sample.place.text + sample.name.text)
    :folder => folder(sample.use.access, sample.place.text)
    :tree => all_below(sample.use.access, sample.place.text)
  })

  tree = compile(rules)
  for asked in all_samples() {
    expect tree.allows(asked.need()) == policy.allows(rules, asked.need())
  }
}

test "the tree agrees with the rules on any bytes, just before and after each rule's end" (
  rules: List<Rule>,
  next: u8,
) {
  tree = compile(rules)
  for rule in rules {
    longer = rule.target + [next]
    for size in 0..=longer.size {
      asked = Need { access: rule.access, target: longer[..size] }
      expect tree.allows(asked) == policy.allows(rules, asked)
    }
  }
}

test "a node can branch on every byte" {
  rules = List.filled_by(256, byte => Rule { access: :read, target: [u8(byte), 1], scope: :exact })
  tree = compile(rules)
  for byte in 0..256 {
    expect tree.allows(Need { access: :read, target: [u8(byte), 1] })
    expect not tree.allows(Need { access: :read, target: [u8(byte), 2] })
  }
}

test "the drawing shows each decision" {
  rules = [
    exact(:read, "pipe"),
    folder(:read, "/src/"),
    exact(:read, "/secret"),
    exact(:call, "fork"),
  ]
  expect compile(rules).drawing() == """
    call fork  [allow]
    read
    ├─ /s
    │  ├─ ecret  [allow]
    │  └─ rc/  [allow any name]
    └─ pipe  [allow]

    """
}
