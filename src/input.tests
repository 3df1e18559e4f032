// Returns the message with which a reader refuses this text.
pub fn problem<T: Owned>(read: fn(Str) -> T fails InvalidInput, text: Str) -> Text {
  _ = read(text) catch e { return e.message }
  "no problem"
}
