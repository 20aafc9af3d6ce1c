import ../rules/pattern { wreath }
import ../rules/shapes { rectangle }
import ../rules/vector { xy }

expect closed(rectangle(4, 3)) == "M0 0L4 0L4 3L0 3Z"

expect posed(xy(1.0, 2.0), Pose { at: xy(30.0, 40.0), turn: 90.0 })
  == "translate(30 40) rotate(90) scale(1) translate(-1 -2)"

test "each brush is drawn with the size that the fitter reads" {
  expect painted(wreath(:red, :oval, 1, 50.0, 20.0, 10.0))
    == "M30 0A20 10 0 0 1 70 0A20 10 0 0 1 30 0Z"
  expect painted(wreath(:red, :leaf, 1, 50.0, 20.0, 10.0)) == "M30 0Q50 -20 70 0Q50 20 30 0Z"
  expect painted(wreath(:red, :bar, 1, 50.0, 20.0, 10.0)) == "M30 -10L70 -10L70 10L30 10Z"
}
