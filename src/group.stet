// Who takes part, who leads, and how many members it takes to decide.

pub const max_members = 64

// The size includes the replica. Four is the smallest group that can survive a liar.
pub type GroupSize = Int where 4 <= it <= max_members
pub type Member = Int where 0 <= it < max_members

// The replica's own number. Callers play the members from 1 on.
pub const own_member: Member = 0

// A view is one leader's term. Views count from 0.
pub type View = Int where 0 <= it <= 1_000_000_000

// The most liars that the group can survive.
pub fn max_liars(members: GroupSize) -> Int {
  claim 3 * result < members <= 3 * (result + 1)

  (members - 1) / 3
}

// The fewest members that are more than two thirds of the group.
pub fn quorum(members: GroupSize) -> Int {
  claim 3 * (result - 1) <= 2 * members < 3 * result

  // Any two quorums share an honest member, and the honest members are a quorum by themselves.
  claim 2 * result - members > max_liars(members)
  claim result <= members - max_liars(members)

  2 * members / 3 + 1
}

// The callers lead in turn.
pub fn leader(members: GroupSize, view: View) -> Member {
  claim own_member < result < members

  1 + view % (members - 1)
}

// Returns the caller that a name in TOKENS stands for.
pub fn caller_named(members: GroupSize, name: Str) -> Member? {
  claim if result is some(member) {
    own_member < member < members and name.parse_digits(10) == member
  }

  number = try name.parse_digits(10)
  if own_member < number < members { number } else { none }
}

expect [4, 5, 6, 7].map(members => quorum(members)) == [3, 4, 5, 5]
expect [0, 1, 2, 3].map(view => leader(4, view)) == [1, 2, 3, 1]
expect caller_named(4, "3") == 3
expect caller_named(4, each("0", "4", "ann", "")) is none
