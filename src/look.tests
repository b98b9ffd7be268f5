const body = Look { font: "Garamond", size: 10, weight: 400, color: :rgb(0, 0, 0) }

test "formatting changes only what it sets" {
  expect body.formatted(Formatting {}) == body
  expect body.formatted(Formatting { size: 12, weight: 700 })
    == Look { ..body, size: 12, weight: 700 }
}

test "only what differs is overridden" {
  overrides = body.overrides_for(Look { ..body, font: "Futura", size: 10.000001 })
  expect overrides.values() == [:font("Futura"), :size(10.000001)]
  expect overrides.count() == 2
}

test "inheriting is like applying the parent first" (child: Formatting, parent: Formatting) {
  expect body.formatted(child.inheriting(parent)) == body.formatted(parent).formatted(child)
}
