// The proof that the rules in src/rules.stet add up to a safe cluster.
import ./card { Card, FastMark, Header }
import ./entries { Entry }
import ./members { NodeId, member_count }
import ./messages { Append, Message }
import ./node { Input, Node, Policy }
import ./quorum { Basis, Confirmed, nobody }
import ./rules { Move, State, Trail, covers, keeps_up, last_term, was_said }

part safety/history
part safety/elections
part safety/logs
part safety/marks
part safety/pledges
part safety/tallies
part safety/ensemble
