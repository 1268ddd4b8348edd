// The five members of the cluster.

pub const member_count = 5

pub type NodeId = Int where 0 <= it < member_count

pub const everyone: List<NodeId> = [0, 1, 2, 3, 4]

const names = ["A", "B", "C", "D", "E"]

pub fn name_of(id: NodeId) -> Str { names[id] }

pub fn named(name: Str) -> NodeId? { NodeId.of(try names.find(name)) }

expect named(name_of(3)) == 3
expect named("F") is none
