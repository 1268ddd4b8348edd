// The proof that the rules in src/rules.stet add up to a safe cluster.
import ./card { Card, Header }
import ./members { NodeId }
import ./messages { Message }
import ./quorum { nobody }
import ./rules { Move, State, keeps_up, was_said }

part safety/history, safety/elections
