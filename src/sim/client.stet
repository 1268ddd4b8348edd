// The simulated client. It writes at a steady rate, never retries, and keeps score.
import ../entries { WriteId }
import ../node { Ack }

// Writes a second. The simulator's clock moves in milliseconds, and each has room for one.
pub type Rate = Int where 1 <= it <= 1000

pub data Score {
  offered: Int = 0,
  from_memory: Int = 0,
  from_cards: Int = 0,
  total_wait: Duration = 0s,  // Of the writes that were acknowledged.
}

pub fn Score.acknowledged(self) -> Int { @from_memory + @from_cards }

pub type Client { rate: Rate, pub readonly score: Score = Score {} }

pub fn Client.new(rate: Rate) -> Client { Client { rate } }

fn Client.due_at(self, write: WriteId) -> Duration { 1ms * (write * 1000 / @rate) }

pub fn Client.next_write(edit self, now: Duration) -> WriteId? {
  write = @score.offered
  if now < @due_at(write) { return none }
  @score.offered += 1
  write
}

pub fn Client.note_ack(edit self, now: Duration, ack: Ack) {
  match ack.basis {
    :memory => @score.from_memory += 1
    :cards => @score.from_cards += 1
  }

  @score.total_wait += now - @due_at(ack.write)
}
