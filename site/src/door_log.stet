// Reads the door's log back for the record. Times are counted from its first item.
import ./door { Door, Happening }
import ./labels
import ./limits { Celsius }

pub table State | label: Str {
  open          | "Open"
  over          | "Open past the allowance"
  shut          | "Shut"
}

pub data Span { state: State, length: Int }

pub fn spans(door: Door) -> List<Span> {
  var found = List<Span>()
  for index in 1..door.log.size {
    length = door.log[index].at - door.log[index - 1].at
    if door.log[index].what is :shut(late) {
      found.push(Span { state: :open, length: length - late })
      found.push(Span { state: :over, length: late })
    } else {
      found.push(Span { state: :shut, length })
    }
  }

  found.filter(span => span.length > 0)
}

pub data Line { time: Text, text: Text }

pub fn lines(door: Door) -> List<Line> {
  start = door.log.first()?.at else return []
  door.log.map(item => {
    Line { time: labels.stopwatch(item.at - start), text: describe(item.what, door.limits.warmest) }
  })
}

fn describe(what: Happening, limit: Celsius) -> Text {
  match what {
    :opened => "Door opened"
    :shut(late) if late >= 1000 => "Door shut, {labels.stopwatch(late)} late"
    :shut(_) => "Door shut"
    :reading(celsius) if celsius > limit => "{labels.celsius(celsius)}, above the limit"
    :reading(celsius) => "{labels.celsius(celsius)}, within the limit"
  }
}
