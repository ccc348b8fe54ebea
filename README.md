# Replica Among Liars

One correct replica in a three-round Byzantine agreement, to test your own against. It speaks lines
of text over TCP, and callers play the leader and the other members.
