test one_of {
  [0]       => "0"
  [1, 3]    => "1 or 3"
  [1, 2, 4] => "1, 2 or 4"
}
