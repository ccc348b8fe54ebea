// Has every caller in the largest group send DECIDED at every position. Run it as you would
// largest_group.stet.
import /test/catch_up { catch_up }

fn main() { catch_up(members: 64) }
