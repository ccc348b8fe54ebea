// What the replica has on record for each member, and who can add to it.
part of replica

// Whether the replica has kept this vote of the member's, sent alone or in a report.
spec fn Replica.has_said(self, member: Member, vote: Vote) -> Bool {
  @story_at(member, (vote.view, vote.position)) is some(story)
    and story.request == vote.request
    and (vote.phase is not :commit or story.has_committed or story.has_reported_commit)
}

spec fn Replica.leads(self, member: Member, view: View) -> Bool {
  @group_size is some(members) and member == group.leader(members, view)
}

spec fn Replica.keeps_votes(self, earlier: Replica, member: Member) -> Bool {
  every vote: Vote {
    if earlier.has_said(member, vote) { @has_said(member, vote) }
  }
}

// **Nothing is forgotten:** no caller's vote, no report or plan, and no line of the list.
spec fn Replica.remembers(self, earlier: Replica) -> Bool {
  keeps_plans = every view: View {
    earlier.plans.row(view) is none or @plans.row(view) == earlier.plans.row(view)
  }

  keeps_decided = every member: Member {
    every position: Position {
      if earlier.decided_by(member, position) is some(first) {
        @decided_by(member, position) == first
      }
    }
  }

  keeps_plans
    and keeps_decided
    and @keeps_reports(earlier)
    and @evidence.keeps(earlier.evidence)
    and every member: Member { member == group.own_member or @keeps_votes(earlier, member) }
}

spec fn Replica.has_same_record(self, earlier: Replica, member: Member) -> Bool {
  same_votes = every key: (View, Position) {
    @story_at(member, key) == earlier.story_at(member, key)
  }

  same_reports = every view: View {
    identical(@reports.row((member, view)), earlier.reports.row((member, view)))
  }

  same_plans = every view: View {
    @leads(member, view) == earlier.leads(member, view)
      and (not @leads(member, view) or @plans.row(view) == earlier.plans.row(view))
  }

  same_decided = every position: Position {
    @decided_by(member, position) == earlier.decided_by(member, position)
  }

  same_votes
    and same_decided
    and same_reports
    and same_plans
    and @evidence.lists(member) == earlier.evidence.lists(member)
}

// **A message speaks only for its sender.** No other caller gains a vote, a report or a plan by
// it, or is listed for it.
pub spec fn Replica.heard_only(self, earlier: Replica, sender: Member) -> Bool {
  every member: Member {
    member == sender or member == group.own_member or @has_same_record(earlier, member)
  }
}

spec fn Replica.quota_left(self, member: Member) -> Int { @quota - (@spent.row(member) else 0) }
