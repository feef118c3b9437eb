// The limits that the operator sets.
import json { Json }

pub type Degrees = Decimal(1)

// A reading outside this range is a slip of the thumb, and not the inside of a chiller.
pub type Celsius = Degrees where -10.0 <= it <= 50.0, "Enter a temperature from -10 to 50 °C."

pub type Seconds = Int where 10 <= it <= 1800, "Enter from 10 to 1800 seconds."

pub data Limits is Json {
  // How long the door may stand open before the machine has to recover.
  allowance: Seconds = 90,
  // How long the door then stays shut before the temperature is checked.
  wait: Seconds = 60,
  warmest: Celsius = 5.0,
}
