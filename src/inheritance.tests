test "a style inherits through its parent, wherever they are in the list" {
  styles = [
    Style { own: Formatting { weight: 700 }, parent: 1 },
    Style { own: Formatting { size: 24 }, parent: 2 },
    Style { own: Formatting { font: "Futura", size: 10 }, parent: none },
  ]
  expect resolve(styles)[0] == Formatting { font: "Futura", size: 24, weight: 700 }
}

fn based_on(parent: Size?) -> Style { Style { own: Formatting {}, parent } }

test "a circle is refused" {
  expect resolve([based_on(0)]) fails Circular { style: 0 }
  expect resolve([based_on(none), based_on(2), based_on(1)]) fails Circular { style: 1 }
}
