// The rules of one conversation. Each step returns the events that it caused, and uses no port.
import server/store
import ./events { Event, Side }
import ./message { Message }

pub type Phase = talking | over

pub type Conversation { pub readonly phase: Phase = :talking }

pub Conversation is store.Row

pub fn Conversation.new() -> Conversation { Conversation {} }

pub fn Conversation.say(edit self, side: Side, text: Message) -> List<Event> {
  if @phase is :over { [] } else { [:said(side, text)] }
}

pub fn Conversation.end(edit self) -> List<Event> {
  if @phase is :over { return [] }
  @phase = :over
  [:ended]
}
