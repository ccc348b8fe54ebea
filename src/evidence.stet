// The contradictions that the replica has witnessed, numbered from 1 in the order it saw them.
import server/store
import ./group { Member, View }
import ./vote { Position, Request, Vote }

pub type Conflict =
  | votes(view: View, position: Position, first: Request, second: Request)
  | reports(view: View)             // Two different reports for one view.
  | plans(view: View)               // Two different plans for one view.
  | denies(view: View, vote: Vote)  // The report for that view leaves out an earlier vote.
  | decides(position: Position, first: Request, second: Request)

pub data Contradiction { member: Member, conflict: Conflict }

// A subject is a member and one earlier message of theirs. Each is listed once, so a liar can't
// grow the list by telling ever more stories about the same thing.
pub data Subjects { subject: store.Index<(Member, Text)> }

pub Subjects is store.Indexes<Int, Contradiction> {
  fn add_keys(edit self, _number: Int, contradiction: Contradiction) {
    @subject.add_unique((contradiction.member, subject_of(contradiction.conflict)))
  }
}

fn subject_of(conflict: Conflict) -> Text {
  match conflict {
    :votes(view, position, _, _) => "votes {view} {position}"
    :reports(view) => "reports {view}"
    :plans(view) => "plans {view}"
    :denies(view, _) => "denies {view}"
    :decides(position, _, _) => "decides {position}"
  }
}

pub type Evidence {
  pub readonly listed: store.Table<Int, Contradiction, store.InMemory, Subjects> = store.Table(),
}

pub Evidence is store.Tables

pub fn Evidence.new() -> Evidence { Evidence {} }

pub fn Evidence.add(edit self, member: Member, conflict: Conflict) {
  claim @lists(member)
  claim @adds_only_for(old self, member)
  claim @listed.size() <= (old self).listed.size() + 1

  if @listed.find(keys => keys.subject, (member, subject_of(conflict))) is none {
    @listed.insert(@listed.size() + 1, Contradiction { member, conflict })
  }
}

// Returns one of the things that the member is listed for.
pub fn Evidence.line_for(self, member: Member) -> Conflict? {
  claim (result is not none) == @lists(member)

  @listed.all_by(keys => keys.subject).under(member).limit(1).values().first()?.conflict
}

pub spec fn Evidence.lists(self, member: Member) -> Bool {
  any number: Int { @listed.row(number)?.member == member }
}

pub spec fn Evidence.keeps(self, earlier: Evidence) -> Bool {
  every number: Int {
    earlier.listed.row(number) is none or @listed.row(number) == earlier.listed.row(number)
  }
}

pub spec fn Evidence.adds_only_for(self, earlier: Evidence, member: Member) -> Bool {
  @keeps(earlier) and every other: Member {
    @lists(other) == earlier.lists(other) or (other == member and @lists(other))
  }
}
