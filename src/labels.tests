import json

fn Labels.on_x1(self, latest: Str, identity: Identity) -> Magnitude? {
  @magnitude_of("X1", json.decode<Comparisons>(latest), identity)
}

test "a renamed star is found under its new label, on that chart alone" {
  var labels = Labels()
  labels.rename("X1", "A", "84")
  labels.rename("X1", "84", "85")
  expect labels.on_x1(`{"A":1,"84":2,"85":3}`, first_holder("A")) == 3
  expect labels.on_x1(`{"A":1,"84":2}`, first_holder("A")) is none
  expect labels.holder("X2", "A") == first_holder("A")
}

test "a dropped star has no magnitude while another has its label" {
  var labels = Labels()
  labels.rename("X1", "A", "C")
  expect labels.on_x1(`{"C":8}`, first_holder("C")) is none
  labels.rename("X1", "C", "D")
  expect labels.on_x1(`{"C":11,"D":8}`, first_holder("C")) == 11
}

type Letter = a | b | c | d

test "after any renames, each label means a star that has its magnitude" (
  renames: List<(Letter, Letter)>,
) {
  var labels = Labels()
  for (from, to) in renames {
    if from != to { labels.rename("X1", from.name, to.name) }
  }

  magnitudes = Letter.all.map(letter => {
    labels.on_x1(`{"a":1,"b":2,"c":3,"d":4}`, labels.holder("X1", letter.name))
  })

  expect json.encode(magnitudes) == "[1.000,2.000,3.000,4.000]"
}

test "taking renames back finds each one that moved a followed star" {
  renames = [
    Rename { from: "A", to: "B" },
    Rename { from: "C", to: "B" },
    Rename { from: "B", to: "D" },
  ]
  var labels = Labels()
  for rename in renames { labels.rename("X1", rename.from, rename.to) }

  // The first star waits behind the second while that has B.
  var lines = labels.trace_back("X1", Set<Text>.of(["B"]))
  expect lines.undo(renames[2]) is none and lines.undo(renames[1]) is none
  expect lines.undo(renames[0]) == first_holder("A")
}
