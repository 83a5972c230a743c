fn rows_of(text: Str) -> List<Row> { read_csv(text, ["GR", "RT"], [-999.25]).rows }

test "curves are found by name, in any case and order, among other columns" {
  expect rows_of("Zone,rt, Depth ,GR\nBrent,2e1,100.5, 45\n")
    == [Row { measured: 100.5, values: [45.0, 20.0] }]
}

test "a blank, NaN or the null value is a missing measurement" {
  cell = each("", " ", "NaN", "-999.25", "-999.2500")
  expect rows_of("MD,GR,RT\n1,{cell},0")[0].values == [none, 0.0]
}

test "a log that was recorded upward is turned over" {
  expect rows_of("MD,GR,RT\n3,30,3\n2,20,2\n1,10,1") == rows_of("MD,GR,RT\n1,10,1\n2,20,2\n3,30,3")
}

fn refusal(text: Str) -> Text {
  _ = rows_of(text) catch e { return e.message }
  "accepted"
}

test refusal {
  "MD,GR,RT\n"                    => "there are no readings"
  "MD,GR\n1,2"                    => "no column is named RT. The columns are: MD, GR"
  "MD,GR,gr,RT\n1,2,3,4"          => "more than one column is GR"
  "MD,GR,RT\n1,high,3"            => "line 2: GR is \"high\", which isn't a number"
  "MD,GR,RT\n1,1e999,3"           => "line 2: GR is \"1e999\", which isn't a number"
  "MD,GR,RT\n-999.25,2,3"         => "line 2: the depth is missing"
  "MD,GR,RT\n1,2,3\n1,2,3"        => "line 3: the depth is repeated"
  "MD,GR,RT\n1,2,3\n3,2,3\n2,2,3" => "line 4: the depth is out of order"
  "MD,GR,RT\n3,2,3\n1,2,3\n2,2,3" => "line 4: the depth is out of order"
}

expect refusal("MD,GR,RT\n1,2") == "line 2: expected 3 values, but found 2"
expect refusal("MD,GR,RT\n1,2,3,4") == "line 2: expected 3 values, but found 4"
expect refusal("MD,GR,GR,RT\n1,2,3,4") == "more than one column is GR"
expect refusal("").starts_with("no column is named MD")

test "a log can pass through the depth that's also its null value" {
  rows = read_csv("MD,GR\n9998.5,1\n9999,2\n9999.5,9999", ["GR"], [9999.0]).rows
  expect rows.map(row => row.measured) == [9998.5, 9999, 9999.5]
  expect rows.map(row => row.values[0]) == [1.0, 2.0, none]
}

fn depths_read(depths: [Int], null: Int) -> List<F64> {
  text = "MD,GR\n" + depths.map(depth => "{depth},1").join("\n")
  read_csv(text, ["GR"], [F64(null)]).rows.map(row => F64(row.measured))
}

test "no null value changes which depths an even log has" {
  (top, count, null) = (each(0, 5), each(3, 4), each(-2..14))
  depths = List.filled_by(count, at => top + at * 2)
  expect depths_read(if each(false, true) { depths.reversed() } else { depths }, null)
    == depths.map(depth => F64(depth))
}

test "a null in place of any row's depth is never taken for a depth" {
  var depths = List.filled_by(each(1..6), at => 100 + at)
  if each(false, true) { depths.reverse() }
  null = each(-999, 0, 9999)
  depths[each(0..depths.size)] = null
  expect depths_read(depths, null) fails Invalid { .. }
}

test "two columns that aren't wanted can have the same name" {
  expect rows_of("MD,GR,Note,RT,Note\n1,2,a,3,b") == [Row { measured: 1, values: [2.0, 3.0] }]
}
