import ../rules/pattern { wreath }
import ../rules/shapes { rectangle }
import ../rules/vector { xy }

expect closed(rectangle(4, 3)) == "M0 0L4 0L4 3L0 3Z"

expect posed(xy(1.0, 2.0), Pose { at: xy(30.0, 40.0), turn: 90.0 })
  == "translate(30 40) rotate(90) scale(1) translate(-1 -2)"

test "each brush is drawn with the size that the fitter reads" {
  expect painted(wreath(:red, :oval, 1, 50.0, 20.0, 10.0))
    == "M30 0A20 10 0 0 1 70 0A20 10 0 0 1 30 0Z"
  expect painted(wreath(:red, :leaf, 1, 50.0, 20.0, 10.0)) == "M30 0Q50 -20 70 0Q50 20 30 0Z"
  expect painted(wreath(:red, :bar, 1, 50.0, 20.0, 10.0)) == "M30 -10L70 -10L70 10L30 10Z"
}

test "a daub is drawn along its own axis, and every daub of a coat is drawn" {
  expect painted(wreath(:red, :oval, 1, 50.0, 20.0, 10.0, from: 90.0))
    == "M0 30A20 10 90 0 1 0 70A20 10 90 0 1 0 30Z"
  expect painted(wreath(:red, :leaf, 1, 50.0, 20.0, 10.0, from: 90.0))
    == "M0 30Q20 50 0 70Q-20 50 0 30Z"
  expect painted(wreath(:red, :bar, 2, 50.0, 20.0, 10.0, from: 90.0))
    == "M10 30L10 70L-10 70L-10 30ZM-10 -30L-10 -70L10 -70L10 -30Z"
  expect painted(wreath(:red, :leaf, 30, 900.0, 20.0, 10.0)).bytes.count(c => c == 'Z') == 30
}
