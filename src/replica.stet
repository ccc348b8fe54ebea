// The replica's saved state, and what each message does to it. Nothing here waits.
import server/saved_state
import server/store
import ./group { GroupSize, View }

pub type Replica {
  group_size: GroupSize? = none,  // This is none only until the first start has saved it.
  pub readonly view: View = 0,
}

pub Replica is store.Tables

pub const database = saved_state.Database<Replica>.new()

pub Replica is saved_state.Stored {
  // This runs after every change, and nothing is saved if a rule is broken.
  fn rules(before: Replica, after: Replica, edit tx: saved_state.Tx) {
    same_group = before.group_size is none or after.group_size == before.group_size
    tx.guard_rule("the group keeps its size", same_group)
  }
}

// Returns false if the saved votes are from a group of another size, whose quorums were different.
pub fn Replica.join_group(edit self, members: GroupSize) -> Bool {
  if @group_size is none { @group_size = members }
  @group_size == members
}

pub fn Replica.members(self) -> GroupSize {
  @group_size else panic("main joins a group before it listens")
}
