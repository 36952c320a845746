test "fields belong to the heading above them" {
  text = "\u{feff}# Draft 3\r\nActor\tCop #2\r\n\r\n  Rate : 5\r\nscene 1: Dawn\nplace : Pier"
  expect split(text) == [
    Block {
      line: 2,
      kind: :actor,
      name: "Cop #2",
      fields: [Field { line: 4, key: "rate", value: "5" }],
    },
    Block {
      line: 5,
      kind: :scene,
      name: "1: Dawn",
      fields: [Field { line: 6, key: "place", value: "Pier" }],
    },
  ]
}

expect split("rate: 5") fails Mistake { line: 1, .. }
expect split("actor Mara\nrate 5") fails Mistake { line: 2, .. }

expect split("actor Mara\nrat: 5") fails Mistake {
  line: 2,
  message: "rat: unknown here; \"actor\" takes rate, make-up",
}

expect split("actor Mara\nrate: 5\nrate: 6") fails Mistake {
  line: 3,
  message: "rate: already given on line 2",
}

expect split("actor \u{1b}[2J")[0].name == "\u{fffd}[2J"
expect Field { line: 1, key: "cast", value: "Mara , Old Jon," }.items() == ["Mara", "Old Jon"]
