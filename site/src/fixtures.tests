import ./machine { Shelf }
import ./prep { Prep }

// The sample on day 100, with a return on day 103 and everything confirmed.
pub fn ready_prep() -> Prep {
  var prep = Prep.of_sample(100)
  prep.set_return_day(103)
  prep.confirm_van()
  for shelf in Shelf.all {
    prep.confirm_count(shelf)
    prep.confirm_tray(shelf)
  }

  prep
}
