test order {
  []                 => []
  [1, 2, 2, 3]       => [0, 1, 2, 3]
  [3, 2, 2, 1]       => [3, 2, 1, 0]
  [5, 5, 5]          => [0, 1, 2]
  [5, 5, 6]          => [0, 1, 2]
  [5, 5, 4]          => [2, 1, 0]
  [5, 7, 6, 5, 4]    => [4, 3, 0, 1]
  [5, 3, 4, 5, 6]    => [1, 0, 3, 4]
  [5, 6, 4, 5, 7, 3] => [5, 2, 0, 1, 4]
}
