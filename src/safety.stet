// The proof that the rules in src/rules.stet add up to a safe cluster.
import ./card { Card, Header }
import ./entries { Entry }
import ./members { NodeId, member_count }
import ./messages { Append, Message }
import ./node { Input, Node, Policy }
import ./quorum { nobody }
import ./rules { Move, State, Trail, keeps_up, last_term, was_said }

part safety/history, safety/elections, safety/logs, safety/ensemble
