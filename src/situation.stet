// What a conversation's rules need from the running relay. They use no port, so this is gathered
// just before each change and handed to it. It isn't saved.
import ./connections { Connections }
import ./events { Side }
import ./outages { Outages, Uptime }
import ./state { ConversationId, database, Seat }

pub data Situation {
  uptime: Uptime,
  a_connected_since: Moment?,  // none if they have no connection
  b_connected_since: Moment?,
  lot: Size,  // a random number, which settles a tie between conditions
}

pub fn Situation.connected_since(self, side: Side) -> Moment? {
  if side is :a { @a_connected_since } else { @b_connected_since }
}

// Takes the relay's pulse, looks up who is connected, and draws a lot.
pub fn Situation.gather(conversation: ConversationId) -> Situation {
  Situation {
    uptime: Outages.take_pulse(),
    a_connected_since: look_up(Seat { conversation, side: :a }),
    b_connected_since: look_up(Seat { conversation, side: :b }),
    lot: Random.below(1 << 32),
  }
}

fn look_up(seat: Seat) -> Moment? {
  Connections.connected_since(database.state().volunteer_in(seat))
}
