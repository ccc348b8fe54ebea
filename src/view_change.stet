// Replaces a leader. Members report their pasts, and the new leader's plan is checked against them.
part of replica

// ## Reports

// `votes` are the member's votes from before `view`. They bind the member as if it had sent each
// one alone, but they don't move any request on.
pub fn Replica.hear_report(edit self, member: Member, view: View, votes: [Vote]) -> Answer {
  proved require member != group.own_member, every vote in votes { vote.view < view }
  claim @keeps_rules(old self) and @heard_only(old self, member)
  claim every honest: Conduct {
    if (old self).trusts(member, honest) and honest.may_report(view, votes) {
      @trusts(member, honest)
    }
  }

  claim @catches_liars(old self) and @catches_lies_in(old self, member, votes)
  claim @catches_denials_in(old self, member, view, Report.of(votes))

  // Unless the quota can't cover it, a report is kept with all of its votes, or its member is
  // listed.
  spec is_new = (old self).reports.row((member, view)) is none
  spec can_pay = (old self).quota_left(member) > votes.size
  claim (result is :over_quota) == (is_new and not can_pay)
  claim if is_new and can_pay { @has_followed() }
  claim if can_pay { @binds(member, votes) }
  claim result is :over_quota
    or @evidence.lists(member)
    or @reports.row((member, view)) == Report.of(votes)
  claim if result is :over_quota { @only_refuses(old self, member) }

  report = Report.of(votes)
  proof honest_report_is_expected(self, member, view, votes, report)

  if @reports.read((member, view), earlier => earlier == report) is some(is_repeat) {
    if not is_repeat {
      @evidence.add(member, :reports(view))
      return :contradiction
    }

    @hold_to_rewording(member, votes)
    proof new_votes_hide_no_lie(self, old self, member)
    return @standing_in(view)
  }

  if not @spend(member, 1 + votes.size) {
    @check_refused_report(member, view, report, votes)
    return :over_quota
  }

  @reports.insert((member, view), report)
  @hold_to_report(member, view, report, votes)
  proof new_report_hides_no_lie(self, old self, member, view, report, votes)
  proof kept_votes_fit(self, old self, member)
  @act_on_report(view)
  @standing_in(view)
}

// A new report may move the replica on, or be the one that a plan was waiting for.
fn Replica.act_on_report(edit self, view: View) {
  claim @keeps_rules(old self) and @heard_only(old self, group.own_member)
  claim @has_followed()

  @follow_callers()
  if view == @view and @plans.get(view) is some(waiting) {
    _ = @consider_plan(view, waiting.requests)
  }
}

fn Replica.follow_callers(edit self) {
  claim @keeps_rules(old self) and @heard_only(old self, group.own_member)
  claim identical(self, old self) or @only_moves(old self)
  claim @has_followed()

  wanted = @latest_wanted_view()
  if wanted > @view { @move_to(wanted) }
}

fn Replica.standing_in(self, view: View) -> Answer {
  if view < @view { :stale } else if view > @view { :early } else { :reported }
}

fn Replica.latest_wanted_view(self) -> View {
  claim result == 0 or @is_wanted(result)
  claim every later: View { later <= result or not @is_wanted(later) }

  callers_views = List.filled_by(@members() - 1, i => @latest_report_view(i + 1))
  wanted = wanted_view(@members(), callers_views)
  prove every later: View { later <= wanted or not @is_wanted(later) } by {
    some_caller_is_at(callers_views, later)
    prove later == 0
      or callers_views.count(view => view >= later)
        == range_list(1, @members()).count(member => @has_asked_for(member, later))
  }

  wanted
}

// No report is for view 0, so that stands for a member who has sent none.
fn Replica.latest_report_view(self, member: Member) -> View {
  claim every view: View {
    view == 0 or (result >= view) == @has_asked_for(member, view)
  }

  latest = @reports.all().under(member).reversed().limit(1).keys()
  if latest.first() is some((_, view)) { view } else { 0 }
}

// Returns the latest view that more callers have reached than could all be liars, or else 0.
fn wanted_view(members: GroupSize, callers_views: [View]) -> View {
  // **No coups.** A lying minority can't move the replica, and any larger group does.
  claim result == 0 or 3 * callers_views.count(view => view >= result) >= members
  claim every later in callers_views {
    if later > result { 3 * callers_views.count(view => view >= later) < members }
  }

  var wanted: View = 0
  for candidate in callers_views {
    has_support = callers_views.count(view => view >= candidate) > group.max_liars(members)
    if has_support and candidate > wanted { wanted = candidate }
  }

  wanted
}

// Stops voting under the current leader, and tells the others what the replica has voted for.
fn Replica.move_to(edit self, view: View) {
  claim @reports.row((group.own_member, view)) is some(report)
    and (old self).is_true_report(group.own_member, view, report)
  claim @view == view and @only_moves(old self)

  report = Report.of(@votes_between(group.own_member, 0, view))
  proof covering_report_is_true(self, group.own_member, view, report)

  @view = view
  @is_active = false
  @reports.insert((group.own_member, view), report)
  @broadcast(:report(view))
}

// Returns the member's latest vote in each round, from view `first` up to but not including `end`.
fn Replica.votes_between(self, member: Member, first: View, end: View) -> List<Vote> {
  claim every vote in result { first <= vote.view < end and @has_said(member, vote) }
  claim every said: Vote {
    if first <= said.view < end and @has_said(member, said) {
      any vote in result { vote.implies(said) }
    }
  }

  var votes = List<Vote>()
  for row in @rounds.all().from(first).before(end) {
    invariant every said: Vote {
      if first <= said.view < end
          and @has_said(member, said)
          and _rest.rows_left().get((said.view, said.position)) is none {
        any vote in votes { vote.implies(said) }
      }
    }

    if latest_vote(row.key(), row.value(), member) is some(vote) { votes.push(vote) }
  }

  votes
}

fn latest_vote(key: (View, Position), round: Round, member: Member) -> Vote? {
  story = try round.stories.get(member)
  phase: Phase = if story.says_committed() { :commit } else { :prepare }
  Vote { phase, view: key.0, position: key.1, request: story.request }
}

// ## Plans

// The leader's first plan for a view is the one that stands. If it has to wait for reports, it's
// checked again as each arrives.
pub fn Replica.hear_plan(edit self, member: Member, view: View, requests: [Request]) -> Answer {
  proved require member != group.own_member
  claim @keeps_rules(old self) and @heard_only(old self, member)
  claim every honest: Conduct {
    if (old self).trusts(member, honest) and honest.has_planned(view, requests) {
      @trusts(member, honest)
    }
  }

  claim @catches_liars(old self)

  // Likewise, a leader's plan is kept with all of its proposals, or the leader is listed.
  spec is_new = (old self).plans.row(view) is none
  spec can_pay = (old self).quota_left(member) > requests.size
  claim (result is :not_leader) == not @leads(member, view)
  claim (result is :over_quota) == (@leads(member, view) and is_new and not can_pay)
  claim if result is not :not_leader | :over_quota and not @evidence.lists(member) {
    @plans.row(view) is some(saved)
      and saved.requests == requests
      and (not is_new or @has_proposed(member, view, requests))
  }

  claim if result is :not_leader | :over_quota { @only_refuses(old self, member) }

  // A leader's later plan for the view is listed if it differs at all, as claimed above.
  claim if is_new or result is :not_leader {
    @catches_lies_in_plan(old self, member, view, requests)
  }

  if member != group.leader(@members(), view) {
    @check_refused_plan(member, :prepare, view, requests)
    return :not_leader
  }

  if @plans.get(view) is some(earlier) {
    if earlier.requests != requests {
      @evidence.add(member, :plans(view))
      return :contradiction
    }
  } else {
    if not @spend(member, 1 + requests.size) {
      @check_refused_plan(member, :propose, view, requests)
      return :over_quota
    }

    @plans.insert(view, Plan { requests })
    @count_proposals(member, view, requests)
    proof new_votes_hide_no_lie(self, old self, member)
    proof kept_votes_fit(self, old self, member)
  }

  if view < @view { :stale } else { @consider_plan(view, requests) }
}

fn Replica.count_proposals(edit self, leader: Member, view: View, requests: [Request]) {
  proved require leader != group.own_member
  claim @builds_on(old self)
  claim @only_notes(old self, leader)
  claim every honest: Conduct {
    if (old self).trusts(leader, honest) and honest.has_planned(view, requests) {
      @trusts(leader, honest)
    }
  }

  claim @checks_new_votes(old self, leader)
  claim @evidence.lists(leader) or @has_proposed(leader, view, requests)

  for index, request in requests {
    _ = @note_vote(leader, Vote { phase: :propose, view, position: index + 1, request }, :cast)
  }
}

fn Replica.consider_plan(edit self, view: View, requests: [Request]) -> Answer {
  proved require @plans.row(view) is some(saved) and saved.requests == requests
  claim @keeps_rules(old self)
  claim @only_votes(Replica { ..old self, is_active: @is_active })

  if view == @view and @is_active { return :accepted }

  reports = @gather_reports(view)
  match plan.check(@members(), requests, @settled(), reports) {
    :accepted => {
      @begin_view(view, requests)
      :accepted
    }
    :drops(position) => :drops(position)
    :too_few_reports => :too_few_reports
    :unsupported(position) => :unsupported(position, is_final: reports.size == @members())
  }
}

fn Replica.gather_reports(self, view: View) -> List<Report> {
  claim @group_size is some(members) and identical(result[..], @reports_in(members, view))

  var reports = List<Report>()
  for member in 0..@members() {
    if @reports.get((member, view)) is some(report) { reports.push(report) }
  }

  reports
}

// All that the replica has settled on, in no particular order.
fn Replica.settled(self) -> List<(Position, Request)> {
  claim every position: Position {
    if @settled_at(position) is some(request) { result.has((position, request)) }
  }

  claim every (position, request) in result { @settled_at(position) == request }

  var settled = @log.all().to_list().map(((position, entry)) => (position, entry.request))
  for row in @tallies.all() {
    invariant every position: Position {
      if @settled_at(position) is some(request)
          and (@log.row(position) is not none or _rest.rows_left().get(position) is none) {
        settled.has((position, request))
      }
    }

    if row.value().own is some(request) and not @log.has(row.key()) {
      settled.push((row.key(), request))
    }
  }

  settled
}

// Backs the plan's requests, and any later proposals that came while the replica was waiting.
fn Replica.begin_view(edit self, view: View, requests: [Request]) {
  require view == @view  // The reports that a plan needs have already moved the replica there.
  proved require @settled_is_in(requests)
  claim @builds_on(old self)
  claim @only_votes(Replica { ..old self, is_active: true })
  claim @backs_plan(old self, requests)

  @is_active = true
  for index, request in requests {
    invariant @builds_on(old self) and @only_votes(Replica { ..old self, is_active: true })
    invariant every position: Position {
      position <= index
        or (@backed_at(view, position) == (old self).backed_at(view, position)
          and @settled_at(position) == (old self).settled_at(position))
    }

    _ = @advance(index + 1, request)
  }

  for (_, position) in @rounds.all().under(view).after((view, requests.size)).keys() {
    invariant @builds_on(old self) and @only_votes(Replica { ..old self, is_active: true })
    invariant @backs_plan(old self, requests)

    _ = @advance(position, @round(view, position).proposal)
  }
}
