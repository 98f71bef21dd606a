// These tests break each rule in rules.stet on purpose. The mutations never do, so nothing else
// would notice if a rule were weakened or removed.
import ./model { CauseWording }

const now = Moment.from_seconds(1_800_000_000)
const disk = 1
const retired = 2

fn cause_called(name: Str, is_retired: Bool = false) -> Cause {
  Cause { wording: CauseWording { name }, is_retired }
}

fn sample_state() -> State {
  var sample = State {}
  sample.causes.insert(disk, cause_called("Full disk"))
  sample.causes.insert(retired, cause_called("Tape drive", is_retired: true))
  sample
}

// Returns the rule that this edit of the sample breaks, if any. Lee is a review lead, and everyone
// else is an engineer.
fn broken_by(user_id: Str, make_edit: fn(edit State)) -> Text? {
  before = sample_state()
  role = if user_id == "lee" { Role.lead } else { Role.engineer }
  var after = copy before, tx = saved_state.fake_tx(user_id, now, role.rank())
  make_edit(edit after)
  saved_state.run_rules(before, after, edit tx)
  tx.broken_rule.map(rule => "{rule.text()}")
}

test "only a review lead sets someone else's name" {
  expect broken_by(each("ann", "lee"), db => db.names.put("ann", "Ann")) is none
  expect broken_by("bo", db => db.names.put("ann", "Ann"))
    == "only a review lead sets someone else's name"
}

// ## Causes

test "only a review lead changes the list of causes" {
  id = each(disk, 9)
  expect broken_by("lee", db => db.causes.put(id, cause_called("DNS"))) is none
  expect broken_by("ann", db => db.causes.put(id, cause_called("DNS")))
    == "only a review lead changes the list of causes"
}

test "a cause is never deleted" {
  expect broken_by("lee", db => db.causes.remove(retired)) == "a cause is never deleted"
}
