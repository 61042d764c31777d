table Ending | text: Str {
  lf         | "\n"
  cr_lf      | "\r\n"
  cr         | "\r"
}

table Sample | text: Str {
  statement  | "swarm dot"
  setting    | "  at 1  // late"
  comment    | "// a comment"
  blank      | " "
}

test "lines are read the same, however each of them ends" (written: List<(Sample, Ending)>) {
  mixed = written.map(((sample, ending)) => "{sample.text}{ending.text}").join("")
  plain = written.map(((sample, _)) => "{sample.text}\n").join("")
  var found = read(mixed), expected = read(plain)
  for _ in 0..=written.size { expect found.next() == expected.next() }
}
