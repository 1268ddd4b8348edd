// How many members each decision needs.
import ./members { member_count }

pub const bare_majority = member_count / 2 + 1

// A commit from memory needs a member to spare.
pub const fast_quorum = bare_majority + 1

// The fewest members that are sure to include one of any fast quorum.
pub const witness_quorum = member_count - fast_quorum + 1

// A set of members, by id.
pub type Group = [Bool; member_count]

pub const nobody: Group = [false; member_count]

pub fn size_of(group: Group) -> Int { group.count(is_in => is_in) }

pub type Mode = fast | careful

// How much of the leader's log a member has confirmed that it holds, and how much is on its card.
pub data Confirmed { held: Size = 0, flushed: Size = 0 }

// Where the copies are that make a write safe to acknowledge.
pub type Basis = memory | cards

// Returns why the first `size` entries may be committed, or none if they may not.
pub fn commit_basis(copies: [Confirmed; member_count], size: Size, mode: Mode) -> Basis? {
  spec holders = copies.count(each => each.held >= size)
  spec cards = copies.count(each => each.flushed >= size)
  claim if result == :memory { holders >= 4 and mode == :fast }
  claim if result == :cards { cards >= 3 }
  claim if result is none { cards < 3 and (holders < 4 or mode == :careful) }

  if copies.count(each => each.flushed >= size) >= bare_majority { return :cards }
  if mode == :fast and copies.count(each => each.held >= size) >= fast_quorum { return :memory }
  none
}
