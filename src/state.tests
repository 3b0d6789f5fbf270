// These tests break each rule in `State.rules` on purpose. The mutations never do, so nothing else
// would notice if a rule were weakened or removed.

// Returns whether the rules let `user_id` make this edit.
fn is_allowed(user_id: Str, role: Int = 0, make_edit: fn(edit State)) -> Bool {
  before = State {}
  var after = copy before, tx = saved_state.fake_tx(user_id, Moment.epoch(), role)
  make_edit(edit after)
  saved_state.run_rules(before, after, edit tx)
  tx.broken_rule is none  // It's an Error, whose text() is the rule's message, or else its name.
}

test "only staff can set someone else's name" {
  expect is_allowed("ann", current => current.names.put("ann", "Ann"))
  expect not is_allowed("bo", current => current.names.put("ann", "Ann"))
  expect is_allowed("bo", Role.instructor.rank(), current => current.names.put("ann", "Ann"))
}

test "only the office changes the school's set-up" {
  topic = Topic { title: "Signs", minimum: 80, is_required: true, position: 1 }
  role = each(Role.all)
  expect is_allowed("bo", role.rank(), db => db.topics.put("signs", topic)) == (role is :office)
  expect is_allowed("bo", role.rank(), db => { db.school.zone = "Asia/Tokyo" }) == (role is :office)
}
