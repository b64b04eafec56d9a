import ./samples { Sample }
import ./temperature { ticks_per_degree }

fn log_from_csv(lines: [Str]) -> HeatLog {
  var log = HeatLog.new()
  for line in lines { add_line(edit log, line) }
  log
}

test "a row is read the same with quotes, spaces or another zone" {
  line = each(
    "1970-01-01T00:01:00Z,T 1,70.01,70",
    " 1970-01-01 01:01:00.5+01:00 , T 1 , +70.01 , 70.0 ",
    `"1970-01-01T00:01:00Z","T 1",70.01,"70"`,
  )

  packed = packing.round_up(70 * ticks_per_degree + ticks_per_degree / 16)
  expect log_from_csv([line]).segments["T 1"].readings()
    == [Reading { time: 60, packed, limit: 70 * ticks_per_degree }]
}

test "a quoted name may have a comma or a quote" {
  expect log_from_csv([`1970-01-01T00:00:00Z,"Riser, 12"" tray",1,2`]).segments.keys()
    == [`Riser, 12" tray`]
}

test "spaces around a quoted cell are dropped" {
  line = each(
    `1970-01-01T00:01:00Z, "Riser, north", 71, 70`,
    `1970-01-01T00:01:00Z,"Riser, north",71,"70" `,
    `1970-01-01T00:01:00Z,"Riser, north",71,70` + "\r",  // What's left of a CR CR LF.
  )

  expect log_from_csv([line]) == log_from_csv([`1970-01-01T00:01:00Z,"Riser, north",71,70`])
}

table Padding | spaces: Str {
  nothing     | ""
  space       | " "
  mixed       | "\t  "
}

// One way to write a cell.
data Style { before: Padding, is_quoted: Bool, after: Padding }

fn Style.write(self, cell: Str) -> Text {
  needs_quotes = @is_quoted or cell.has(',') or cell.has('"')
  body = if needs_quotes { "\"{cell.replace("\"", "\"\"")}\"" } else { Text(cell) }
  "{@before.spaces}{body}{@after.spaces}"
}

fn line_of(cells: [Str; 4], styles: [Style; 4]) -> Text {
  List.filled_by(4, i => styles[i].write(cells[i])).join(",")
}

// Parts of a name, which could be taken for a cell's edge.
table Piece | spelling: Str {
  letter    | "é"
  space     | " "
  comma     | ","
  quote     | `"`
}

test "a row means the same however its cells are quoted and spaced" (
  pieces: List<Piece>,
  styles: [Style; 4],
) {
  name = pieces.map(piece => piece.spelling).join("").trim_start() + each("T", `"`, ",")
  ending = each("", "\r")
  log = log_from_csv([
    line_of(columns, styles) + ending,
    line_of(["1970-01-01T00:01:00Z", name, "71", "-70"], styles) + ending,
  ])

  packed = packing.round_up(71 * ticks_per_degree)
  expect log.segments.keys() == [name]
  expect log.segments[name].readings()
    == [Reading { time: 60, packed, limit: -70 * ticks_per_degree }]
}

test "blank lines and column names are skipped, but only in the right order" {
  expect log_from_csv([
    "",
    " ",
    "time,segment,temperature,limit",
    `"Time",Segment,Temperature,LIMIT`,
  ]) == HeatLog.new()
  expect log_from_csv(["time,segment,limit,temperature"]) fails BadRow(:bad_time)
}

test "a reading that's over by less than a tick is still over" {
  reading = log_from_csv(["1970-01-01T00:00:00Z,a,69.99999999999,69.99999999998"]).segments["a"]
    .readings()[0]
  expect packing.decode(reading.packed) > reading.limit
}

test "each kind of bad row" {
  var log = HeatLog.new()
  expect add_line(edit log, [0xff]) fails BadRow(:not_utf8)
  expect log_from_csv([`1970-01-01T00:00:00Z,"a,1,2`]) fails BadRow(:bad_quotes)
  expect log_from_csv(["1970-01-01T00:00:00Z,a,1"]) fails BadRow(:wrong_cells)
  expect log_from_csv(["1970-01-01T00:00:00Z,a,70,5,70"]) fails BadRow(:wrong_cells)
  expect log_from_csv([`1970-01-01T00:00:00Z,"a",70,5,70`]) fails BadRow(:wrong_cells)
  expect log_from_csv(["1970-01-01T00:00:00,a,1,2"]) fails BadRow(:bad_time)
  expect log_from_csv(["1970-01-01T00:00:00Z,,1,2"]) fails BadRow(:bad_name)
  expect log_from_csv(["1970-01-01T00:00:00Z,a,65505,2"]) fails BadRow(:bad_temperature)
  expect log_from_csv(["1970-01-01T00:00:00Z,a,1,"]) fails BadRow(:bad_limit)
}

test "times only have to increase within a segment" {
  (early, late) = ("1970-01-01T00:00:00Z", "1970-01-01T00:00:01Z")
  expect log_from_csv(["{late},a,1,2", "{early},b,1,2"]).record_count() == 2
  expect log_from_csv(["{late},a,1,2", "{early},a,1,2"]) fails Overlap(_)
}

fn written(log: HeatLog) -> Text {
  var bytes = List<u8>()
  write(log, piece => bytes.extend(piece))
  bytes.into_text() else panic("rows are text")
}

test "a name is quoted where it has to be" {
  row = `1970-01-01T00:00:00Z,"Riser, 12"" tray",-1.5,70.3`
  expect written(log_from_csv([row])) == "time,segment,temperature,limit\n{row}\n"
}

test "the rows of a log pack into the same log" (readings: List<Sample>) {
  log = samples.log_of(readings)
  expect log_from_csv(written(log).lines()) == log
}
