// What she has typed for the van that can't be read. The logbook only holds entries that can.
import unicode
import ./prep { Prep }
import ./shelves { Spiral }
import ./van { Quantity }

pub type Part = count | use_by

pub data Field { spiral: Spiral, batch: Int, part: Part }

pub type Slips = Map<Field, Text>

// Her keyboard may have another script's digits.
pub fn read_count(text: Str) -> Quantity? {
  var plain = ""
  for letter in unicode.trim(text).chars {
    if unicode.digit_value(letter) is some(digit) {
      plain.add("{digit}")
    } else {
      plain.push_char(letter)
    }
  }

  Quantity.of(try plain.to_int())
}

// The slips once a batch has been removed, and those after it have moved up.
pub fn without_batch(slips: Slips, spiral: Spiral, batch: Int) -> Slips {
  var kept: Slips = Map()
  for field, text in slips {
    if field.spiral != spiral or field.batch < batch {
      kept[field] = text
    } else if field.batch > batch {
      kept[Field { ..field, batch: field.batch - 1 }] = text
    }
  }

  kept
}

// Another tab may have removed a slip's batch, and she couldn't then correct it.
pub fn first_to_correct(slips: Slips, prep: Prep) -> Field? {
  slips.keys().first_where(field => field.batch < prep.stock(field.spiral).van.size)
}

expect read_count(" 99 ") == 99 and read_count("0") == 0 and read_count("١٢") == 12
expect ["", "1o", "100", "-1", "1.5"].all(text => read_count(text) is none)
