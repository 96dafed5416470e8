// The rules on the table of roles.
part of state

fn keep_role_rules(before: State, after: State, edit tx: Tx) {
  by_admin = after.roles.all_changes(before.roles, (_, _, _) => tx.role >= admin_rank)
  kept_by_admin = tx.keeps_rule("only the administrator changes roles", by_admin)
  proved require kept_by_admin
}
