// What the readers of sightings, targets and models fail with.

pub data InvalidInput { message: Text }

InvalidInput is Shown {
  fn text(self) -> Text { @message }
}
