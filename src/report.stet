// Writes the operators' instructions and the day's savings, from an audited mill.

import unicode
import ./day { Day, Equipment, clock_text }
import ./layout
import ./mill { Gauges, Mill }
import ./rules { are_baths_filled, is_piped, occupies, outflow, reused }
import ./savings { Saving }
import ./transfer { Place, Transfer }
import ./water { Level }

type Reading = Decimal(3)
type Tenths = Decimal(1)

fn exact_text(level: Level) -> Text { Reading.units(level).text().without_trailing_zeros() }

// Keeps one decimal place of a level over 10. It rounds down, so that a bath that's within its
// limit never looks as if it weren't.
fn short_text(level: Level) -> Text {
  exact_text(if level > 10_000 { level - level % 100 } else { level })
}

fn place_name(day: Day, place: Place) -> Text {
  match place {
    :fresh => "fresh water"
    :drain => "drain"
    :tank(t) => day.tanks[t].name
    :bath(b) => day.baths[b].name
  }
}

spec fn names(cell: [u8], day: Day, place: Place) -> Bool {
  match place {
    :fresh => cell == "fresh water".bytes
    :drain => cell == "drain".bytes
    :tank(t) => day.tanks.get(t) is some(tank) and cell == tank.name.bytes
    :bath(b) => day.baths.get(b) is some(bath) and cell == bath.name.bytes
  }
}

spec fn tells_time(cell: [u8], minute: Int) -> Bool {
  cell == zero_padded(minute / 60, 2) + [':'] + zero_padded(minute % 60, 2)
}

// Whether a line's first cells give this transfer's time, and in a day with machines, its end and
// its machine.
spec fn says_when(cells: [Text], day: Day, transfer: Transfer) -> Bool {
  machines = day.machines else return cells.size == 1 and tells_time(cells[0].bytes, transfer.at)
  cells.size == 3
    and tells_time(cells[0].bytes, transfer.at)
    and (if transfer.minutes == 0 {
      cells[1].is_empty()
    } else {
      tells_time(cells[1].bytes, transfer.at + transfer.minutes)
    })
    and (every m, machine in machines {
      if occupies(day, transfer, :machine(m)) { cells[2].bytes == machine.name.bytes }
    })
    and (if transfer.source is :tank(_) and transfer.target is :drain { cells[2].is_empty() })
}

// Whether the rest give its liters and places, and the tank's level after it.
spec fn says_what(cells: [Text], day: Day, transfer: Transfer, gauges: Gauges) -> Bool {
  cells.size >= 3
    and cells[0].bytes == decimal_with_commas(transfer.liters)
    and names(cells[1].bytes, day, transfer.source)
    and names(cells[2].bytes, day, transfer.target)
    and match gauges.tank_after {
      some(liters) => cells.size > 3 and cells[3].bytes == decimal_with_commas(liters)
      none => cells.size == 3 or cells[3].is_empty()
    }
}

spec fn says(cells: [Text], day: Day, transfer: Transfer, gauges: Gauges) -> Bool {
  split = if day.machines is none { 1 } else { 3 }
  cells.size >= split
    and says_when(cells[..split], day, transfer)
    and says_what(cells[split..], day, transfer, gauges)
}

fn when_cells(day: Day, transfer: Transfer) -> List<Text> {
  proved require is_piped(day, transfer)
  claim says_when(result, day, transfer)

  machines = day.machines else return [clock_text(transfer.at)]
  until = if transfer.minutes == 0 { "" } else { clock_text(transfer.until()) }
  machine = if transfer.machine(day) is some(m) { machines[m].name } else { "" }
  [clock_text(transfer.at), until, machine]
}

// A line that uses a tank gives its new level, and one that completes a bath gives the mixture.
fn what_cells(day: Day, transfer: Transfer, gauges: Gauges) -> List<Text> {
  claim says_what(result, day, transfer, gauges)

  var cells: List<Text> = [
    transfer.liters.with_commas(),
    place_name(day, transfer.source),
    place_name(day, transfer.target),
  ]

  if gauges.tank_after is some(liters) {
    cells.push(liters.with_commas())
  } else if gauges.mixture is not none {
    cells.push("")
  }

  if gauges.mixture is some(quality) {
    cells.append([short_text(quality.color), short_text(quality.salt), short_text(quality.temp)])
  }

  cells
}

fn instruction(day: Day, transfer: Transfer, gauges: Gauges) -> List<Text> {
  proved require is_piped(day, transfer)
  claim says(result, day, transfer, gauges)

  when_cells(day, transfer) + what_cells(day, transfer, gauges)
}

fn instruction_rows(mill: Mill) -> List<List<Text>> {
  // No transfer is left out, added or moved.
  claim result.size == mill.log.size
  claim every i, transfer in mill.log { says(result[i], mill.day, transfer, mill.gauges[i]) }

  var rows = List<List<Text>>()
  for i, transfer in mill.log {
    invariant rows.size == i

    rows.push(instruction(mill.day, transfer, mill.gauges[i]))
  }

  rows
}

fn instruction_table(day: Day, rows: List<List<Text>>) -> Text {
  when: List<Text> = if day.machines is none { ["Time"] } else { ["Time", "Until", "Machine"] }
  heading = when + ["Liters", "From", "To", "Tank after", "Color", "Salt", "°C"]
  layout.columns(
    [heading] + rows,
    when.map(_ => unicode.Align.left) + [:right, :left, :left, :right, :right, :right, :right],
  )
}

fn share_text(saving: Saving) -> Text {
  permille = saving.permille() else return "-"
  "{Tenths.units(permille).text()}%"
}

fn water_row(mill: Mill) -> List<Text> {
  proved require are_baths_filled(mill.day, mill.log)
  claim result.size == 5
  claim result[1].bytes == decimal_with_commas(mill.day.baths.sum(bath => bath.liters))
  claim result[2].bytes == decimal_with_commas(outflow(mill.log, :fresh))
  claim result[3].bytes == decimal_with_commas(reused(mill.log))

  liters = savings.water(mill)
  [
    "Fresh water (L)",
    liters.without_reuse.with_commas(),
    liters.with_plan.with_commas(),
    liters.saved().with_commas(),
    share_text(liters),
  ]
}

fn kwh_text(tenths: Int) -> Text { Tenths.units(tenths).text().with_commas() }

fn heating_row(mill: Mill) -> List<Text> {
  proved require are_baths_filled(mill.day, mill.log)
  claim result.size == 5
  claim result[1] == kwh_text(savings.heating(mill).without_reuse)
  claim result[2] == kwh_text(savings.heating(mill).with_plan)
  claim result[3] == kwh_text(savings.heating(mill).saved())

  heat = savings.heating(mill)
  [
    "Heating (kWh)",
    kwh_text(heat.without_reuse),
    kwh_text(heat.with_plan),
    kwh_text(heat.saved()),
    share_text(heat),
  ]
}

fn savings_table(mill: Mill) -> Text {
  proved require are_baths_filled(mill.day, mill.log)

  heading: List<Text> = ["", "Without reuse", "With this plan", "Saved"]
  rows = [heading, water_row(mill), heating_row(mill)]
  layout.columns(rows, [:left, :right, :right, :right, :right])
}

fn balance(mill: Mill) -> Text {
  opening = mill.stored_at_start()
  from_tanks = if opening > 0 { " + {opening.with_commas()} stored at the start" } else { "" }
  "{mill.fresh_in.with_commas()} fresh{from_tanks} = {mill.drained.with_commas()} drained"
    + " + {mill.carried_off().with_commas()} carried off"
    + " + {mill.stored().with_commas()} still stored\n"
}

// These figures are exact, so that they can be copied into tomorrow's file.
fn leftovers(mill: Mill) -> Text {
  var lines = ""
  for t, held in mill.tanks {
    if held.liters == 0 { continue }
    name = layout.isolated(mill.day.tanks[t].name)
    lines.add("{name} is left with {held.liters.with_commas()} L: ")
    lines.add("color {exact_text(held.quality.color)}, salt {exact_text(held.quality.salt)}, ")
    lines.add("{exact_text(held.quality.temp)} °C\n")
  }

  lines
}

pub fn report(mill: Mill) -> Text {
  proved require are_baths_filled(mill.day, mill.log)

  instructions = instruction_table(mill.day, instruction_rows(mill))
  "TRANSFERS, IN ORDER\n{instructions}\nSAVINGS\n{savings_table(mill)}\n"
    + "WATER BALANCE (L)\n{balance(mill)}{leftovers(mill)}"
}

fn is_for(day: Day, transfer: Transfer, equipment: Equipment) -> Bool {
  proved require is_piped(day, transfer)
  claim result == occupies(day, transfer, equipment)

  match equipment {
    :tank(t) => transfer.tank() == t
    :machine(m) => transfer.machine(day) == m
  }
}

// Of the `rows` for each transfer in `log`, those that keep this tank or machine busy, in order.
spec fn rows_for(
  equipment: Equipment,
  day: Day,
  log: [Transfer],
  rows: [List<Text>],
) -> [List<Text>] {
  last = log.last() else return []
  earlier = rows_for(equipment, day, log[..log.size - 1], rows)
  if occupies(day, last, equipment) and rows.get(log.size - 1) is some(row) {
    earlier + [row]
  } else {
    earlier
  }
}

fn sheet_rows(mill: Mill, equipment: Equipment) -> List<List<Text>> {
  // They're exactly the whole plan's rows for this tank or machine.
  claim result == rows_for(equipment, mill.day, mill.log, instruction_rows(mill))

  var rows = List<List<Text>>()
  for i, row in instruction_rows(mill) {
    if is_for(mill.day, mill.log[i], equipment) { rows.push(row) }
  }

  rows
}

// Returns the instructions for one tank's or machine's operator.
pub fn sheet(mill: Mill, equipment: Equipment) -> Text {
  name = match equipment {
    :tank(t) => mill.day.tanks[t].name
    :machine(m) => (mill.day.machines else [])[m].name
  }

  instructions = instruction_table(mill.day, sheet_rows(mill, equipment))
  "TRANSFERS FOR {layout.isolated(name)}, IN ORDER\n{instructions}"
}
