import ./helpers { spelling }

fn step_between(from: Str, to: Str) -> (Int?, Text) {
  describe_step([from, to].map(divided => spelling(divided)), 1)
}

test "each step of a chain is described, and its new sound pointed out" {
  expect step_between("t.o.p", "s.t.o.p") == (0, "Add s.")
  expect step_between("i.n.ch", "i.n") == (none, "Take away ch.")
  expect step_between("c.a.p", "c.a_e.p") == (1, "Change a to a_e.")
  expect step_between("b.ow.l", "b.ow_snow.l") == (1, "Change ow as in cow to ow as in snow.")
}
