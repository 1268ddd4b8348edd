// The simulated client. It writes at a steady rate, never retries, and keeps score.
import ../entries { WriteId }
import ../node { Ack }

// Writes a second. The simulator's clock moves in milliseconds, and each has room for one.
pub type Rate = Int where 1 <= it <= 1000

// A longer wait is an unavailable period. With no trouble, even careful mode stays within it.
const patience = 50ms

// `to` is none if it hadn't ended when the run did.
pub data Outage { from: Duration, to: Duration? }

pub fn Outage.covers(self, time: Duration) -> Bool {
  @from <= time and (@to is not some(to) or time < to)
}

pub data Score {
  offered: Int = 0,
  from_memory: Int = 0,
  from_cards: Int = 0,
  total_wait: Duration = 0s,  // Of the writes that were acknowledged.
  outages: List<Outage> = [],
}

pub fn Score.acknowledged(self) -> Int { @from_memory + @from_cards }

pub type Client {
  rate: Rate,
  score: Score = Score {},
  waiting_since: Duration? = none,  // The first write since the last acknowledgment.
}

pub fn Client.new(rate: Rate) -> Client { Client { rate } }

fn Client.due_at(self, write: WriteId) -> Duration { 1ms * (write * 1000 / @rate) }

pub fn Client.next_write(edit self, now: Duration) -> WriteId? {
  write = @score.offered
  if now < @due_at(write) { return none }
  @score.offered += 1
  @waiting_since = @waiting_since else now
  write
}

pub fn Client.note_ack(edit self, now: Duration, ack: Ack) {
  match ack.basis {
    :memory => @score.from_memory += 1
    :cards => @score.from_cards += 1
  }

  @score.total_wait += now - @due_at(ack.write)
  if @waiting_since.take() is some(from) and now - from > patience {
    @score.outages.push(Outage { from, to: now })
  }
}

pub fn Client.score_at(self, now: Duration) -> Score {
  var score = @score
  if @waiting_since is some(from) and now - from > patience {
    score.outages.push(Outage { from, to: none })
  }

  score
}
