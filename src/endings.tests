// splitting.tests checks that no ending is wrongly taken as usual.
fn places(ending: Str) -> (u8, u8, u8)? {
  var endings = [Ending {}; batch_size]
  recognize("We {ending} went on to the end.", [5], edit endings)
  found = endings[0]
  if found.is_usual() { (found.end(), found.next_start(), found.next_word()) } else { none }
}

test places {
  "go. He"         => (1, 2, 2)
  "go?\nHe"        => (1, 2, 2)
  "it.  He"        => (1, 3, 3)
  "Go.” “He"       => (4, 5, 8)
  `Go." "He`       => (2, 3, 4)
  "go!\r\n\r\n‘He" => (1, 5, 8)
  "go. he"         => none
  "Mr. Hale"       => none
  "go. Chapter"    => none
}
