// These tests break each rule in `State.rules` on purpose. The mutations never do, so nothing else
// would notice if a rule were weakened or removed.

fn is_allowed(user_id: Str, role: Role, make_edit: fn(edit State)) -> Bool {
  before = State {}
  var after = copy before, tx = saved_state.fake_tx(user_id, Moment.epoch(), role.rank)
  make_edit(edit after)
  saved_state.run_rules(before, after, edit tx)
  tx.broken_rule is none
}

test "only a manager can set someone else's name" {
  expect is_allowed("fay", :freelancer, db => db.names.put("fay", "Fay"))
  expect not is_allowed("ed", :editor, db => db.names.put("fay", "Fay"))
  expect is_allowed("max", :manager, db => db.names.put("fay", "Fay"))
}

test "only a manager can change the books" (role: Role) {
  book = Book { title: "Knots", editor_id: "eve" }
  expect is_allowed("eve", role, db => db.books.put("knots", book)) == (role is :manager)
}
