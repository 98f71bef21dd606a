// The rules that every change has to follow, whichever mutation makes it. If one is broken, nothing
// is saved. Each `proved require` has `stet prove` show that no mutation can break that rule.
part of state

pub State is saved_state.Stored {
  keeps_members = true
  keeps_jobs = true
  staff_role = Role.lead.rank()  // The lowest rank for an export that takes `Staff`.

  fn rules(before: State, after: State, edit tx: saved_state.Tx) {
    // A new table won't compile until it's listed here.
    State { names, causes } = after
    by_lead = tx.role >= Role.lead.rank()

    only_own_name = names.all_changes(before.names, (member_id, _, _) => member_id == tx.user_id)
    tx.guard_rule("only a review lead sets someone else's name", only_own_name or by_lead)

    leads_keep_causes = tx.keeps_rule(
      "only a review lead changes the list of causes",
      causes.all_changes(before.causes, (_, _, _) => by_lead),
    )
    proved require leads_keep_causes

    causes_stay = tx.keeps_rule(
      "a cause is never deleted",
      causes.all_changes(before.causes, (_, _, cause) => cause is not none),
    )
    proved require causes_stay
  }
}
