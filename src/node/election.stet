// Electing a leader, as in Raft. A node canvasses before it starts a term, because a new term costs
// every member a flush, and a node that can't win would otherwise start them forever.
part of node

fn Node.would_support(self, end: Position) -> Bool {
  has_leader = @role is :leader(_) | :follower(_)
  not has_leader and not end.is_behind(end_of(@log))
}

fn Node.count_support(edit self, now: Duration, supporter: NodeId) {
  if edit @role is :canvassing(supporters) {
    supporters[supporter] = true
    if size_of(supporters) < bare_majority { return }
    @enter_term(now, @header.term + 1)
    @header.vote = @id
    @take_role(now, :candidate(only(@id)))
  }
}

// Returns whether the candidate, whose log ends at `end`, has this node's vote.
fn Node.cast_vote(edit self, now: Duration, candidate: NodeId, end: Position) -> Bool {
  if @header.vote is some(chosen) and chosen != candidate { return false }
  if end.is_behind(end_of(@log)) { return false }
  @header.vote = candidate
  @timeout_at = now + election_timeout(@id)
  true
}

fn Node.count_vote(edit self, now: Duration, voter: NodeId) {
  if edit @role is :candidate(voters) {
    voters[voter] = true
    if size_of(voters) >= bare_majority { @start_leading(now) }
  }
}
