test "a clause is saved and read back" (clause: Clause) {
  expect Clause.from_stand_in(clause.stand_in()) == clause
}
