// The replies that list rows. Each is "OK n", followed by the n rows.
import ./cursors { Row }
import ./days { Period, show }
import ./impact { Affected }
import ./parts { ChangeName, Kind, PartName, Slot, Usage }
import ./state { Amendment, Line, Record }

pub fn parts(found: [(PartName, Kind)]) -> Text {
  listing(found.map(((name, kind)) => "{name} {kind.name}"))
}

pub fn lines(found: [Line]) -> Text {
  listing(found.map(line => line_row(line.slot, line.usage, line.period)))
}

// What these amendments take out of their positions.
pub fn displaced(amendments: [Amendment]) -> Text {
  listing(amendments.filter_map(each => line_row(each.slot, try each.before, each.period)))
}

pub fn changes(found: [(ChangeName, Record)]) -> Text {
  listing(found.map(((name, record)) => {
    status = if record.is_cancelled { "cancelled" } else { "active" }
    "{name} {show(record.first_day)} {status}"
  }))
}

pub fn effect(rows: [Amendment]) -> Text {
  listing(rows.map(row => {
    dates = "{show(row.period.first)} {show(row.period.last)}"
    "{row.slot.0} {row.slot.1} {contents(row.before)} {contents(row.after)} {dates}"
  }))
}

pub fn totals(found: [(PartName, i128)]) -> Text {
  listing(found.map(((name, total)) => "{name} {total}"))
}

pub fn products(found: [Affected]) -> Text {
  listing(found.map(each => "{each.product} {show(each.first_day)}"))
}

pub fn tree(rows: [Row]) -> Text {
  listing(rows.map(row => {
    extended = if row.extended is some(amount) { "{amount}" } else { "overflow" }
    "{row.level} {row.position} {row.part} {row.quantity} {extended} {row.shape.name}"
  }))
}

fn line_row(slot: Slot, usage: Usage, period: Period) -> Text {
  "{slot.0} {slot.1} {usage.part} {usage.quantity} {show(period.first)} {show(period.last)}"
}

fn contents(held: Usage?) -> Text {
  if held is some(usage) { "{usage.part} {usage.quantity}" } else { "- 0" }
}

fn listing(rows: [Text]) -> Text {
  claim result.starts_with("OK")

  var reply = "OK {rows.size}"
  for row in rows { reply.add("\n{row}") }
  reply
}
