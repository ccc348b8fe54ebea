// A one-time upgrade of the data that the first build saved. No message runs this code.
//
// The first build is the one whose types are in saved/0001, and old_data/1_first_build is a sample
// of its data. It kept reports without holding their members to each vote in them, so its data may
// hide lies that were never listed. Data from any later build opens as it is.
part of replica

// Checks each saved report again, unless that's been done. A new folder has none, and is only
// marked as upgraded.
//
// Each report gets its own change, to keep changes small, and a crash partway just starts the
// upgrade over. The latest go first, so that a vote to commit is known as one before it's quoted.
pub fn upgrade_first_build_data() {
  if database.state().is_upgraded { return }
  for (member, view) in database.state().reports.all().reversed().keys() {
    if member == group.own_member { continue }
    database.change(rules.no_caller(), (replica, _) => replica.upgrade_report(member, view))
  }

  database.change(rules.no_caller(), (replica, _) => { replica.is_upgraded = true })
}

// Holds a member to a saved report, as if it had just arrived. It's safe to do that again.
fn Replica.upgrade_report(edit self, member: Member, view: View) {
  proved require member != group.own_member
  claim @builds_on(old self)
  claim @only_notes(old self, member)
  claim @is_fair_to(old self, member, [])
  claim @catches_liars(old self)

  report = @reports.get((member, view)) else panic("reports are kept")
  @hold_to_report(member, view, report, report.votes())
  proof new_votes_hide_no_lie(self, old self, member)
}
