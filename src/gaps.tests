import ./samples { april, logged_in_april }
import ./vineyard { Place }

const dell = Plot { name: "Dell", place: Place { east: 0, north: 10 } }
const ridge = Plot { name: "Ridge", place: Place { east: 0, north: 20 } }

test "a night with a blank reading is left out" {
  logged = [
    logged_in_april(1, [none, 2]),
    logged_in_april(2, [1, 2]),
    logged_in_april(3, [none, none]),
  ]

  spring = leave_out([dell, ridge], logged)
  expect spring.nights == [april(2, [1, 2])]
  expect "{spring.left_out}" == "[2026-04-01, 2026-04-03]"
  expect spring.blanks == [Blanks { name: "Dell", count: 2 }, Blanks { name: "Ridge", count: 1 }]
}
