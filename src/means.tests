fn shown(value: F64) -> Text { Mean { value, weight: 1 }.text() }

test shown {
  0.2                 => "0.2000"
  0.123449            => "0.1234"
  0.12344999999999999 => "0.1235"
  -0.12345            => "-0.1235"
  -0.00001            => "0.0000"
  1e15                => "1000000000000000.0000"
}
