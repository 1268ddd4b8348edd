const empty = Confirmed {}
const in_memory = Confirmed { held: 1 }
const on_card = Confirmed { held: 1, flushed: 1 }

test "a bare majority in memory isn't enough to commit" {
  expect commit_basis([in_memory, in_memory, in_memory, empty, empty], 1, :fast) is none
  expect commit_basis([on_card, on_card, in_memory, empty, empty], 1, :fast) is none
}

test "four copies in memory are enough to commit, but only in fast mode" {
  copies = [in_memory, empty, in_memory, on_card, in_memory]
  expect commit_basis(copies, 1, :fast) == :memory
  expect commit_basis(copies, 1, :careful) is none
  expect commit_basis(copies, 2, :fast) is none
}

test "three cards are enough to commit in either mode" {
  expect commit_basis([on_card, empty, on_card, empty, on_card], 1, each(Mode.all)) == :cards
}
