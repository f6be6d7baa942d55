// A loose end: something that one shift leaves for the next.

// A form shows the message that follows each `where`.
pub type Title = Text
  where not it.is_blank() and it.char_count() <= 120,
    "Say what's left to do, in up to 120 characters."

pub type Room = Text where it.char_count() <= 20, "Keep the room to 20 characters."
pub type Note = Text where it.char_count() <= 1_000, "Keep it to 1,000 characters."

pub type Topic = guest | maintenance | housekeeping | billing | lost_property | other

// What the author wrote.
pub data Details {
  title: Title,
  room: Room = "",
  topic: Topic = :guest,
  background: Note = "",
  is_urgent: Bool = false,
}

pub data LooseEnd { details: Details, author_id: Text, written: Moment }
