const gamma = Scale { kind: :linear, left: 0.0, right: 150.0 }
const porosity = Scale { kind: :linear, left: 0.45, right: -0.15 }
const resistivity = Scale { kind: :log, left: 0.2, right: 2000.0 }

fn placed(scale: Scale, value: F64) -> Place { scale.place(value) }

test placed {
  gamma, 0.0                                         => :at(0)
  gamma, -0.001                                      => :at(0)
  gamma, 150.0                                       => :at(width)
  gamma, 225.0                                       => :at(width * 3 / 2)
  gamma, 1500.0                                      => :at(width * 10)
  gamma, 1501.0                                      => :beyond(:right)
  gamma, -1.7e308                                    => :beyond(:left)
  porosity, 0.3                                      => :at(width / 4)
  porosity, 0.6                                      => :at(width / -4)
  resistivity, 20.0                                  => :at(width / 2)
  resistivity, 20_000.0                              => :at(width * 5 / 4)
  resistivity, 0.0                                   => :beyond(:left)
  Scale { kind: :log, left: 10.0, right: 1.0 }, -1.0 => :beyond(:right)
}

expect resistivity.problem() is none
expect Scale { ..gamma, kind: :log }.problem() == "both ends of a log scale must be above zero"
expect Scale { ..gamma, right: 0.0 }.problem() == "left and right must differ"
expect Scale { ..gamma, left: -1e308, right: 1e308 }.problem() == "left and right are too far apart"

expect gamma.grid().size == 9
expect resistivity.grid().size == 35
expect resistivity.grid().filter_map(line => line.label) == ["1", "10", "100", "1000"]

test "any scale that's accepted has a readable grid, and its ends on the edges" (scale: Scale) {
  if scale.problem() is not none { return }
  expect scale.grid().count(line => line.is_major) <= 8
  expect (scale.place(scale.left), scale.place(scale.right)) == (:at(0), :at(width))
}
