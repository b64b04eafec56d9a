// How an input is split into lines, and what pack does if the last one is cut short.
import server/scenarios { CommandResult, read_file_bytes, run_command, write_file }
import ../main { elsewhere, monday, printed, refused, tuesday, with_tool }
import ../timestamp

fn cut_short(source: Str, line_number: Int) -> CommandResult {
  refused("{source}: line {line_number}: the last line has no line ending, so it may be cut short")
}

test "a file that the logger is still writing is refused until its line is finished"
    with scenarios {
  live = """
    time,segment,temperature,limit
    2027-01-04T09:00:00Z,T-01,41.2,70
    2027-01-04T09:01:00Z,T-01,41.3,7
    """

  with_tool(() => {
    write_file("live.csv", live)
    expect run_command("pack log live.csv") == cut_short("live.csv", 3)
    expect read_file_bytes("log") is none
    expect run_command("pack log", input: live + "0\n")
      == printed("packed 2 readings, and the log has 2\n")

    // The freezer's limit is -18, so this would hide an excursion.
    freezer = "2027-01-04T09:02:00Z,T-01,75,70\n2027-01-04T09:02:00Z,Freezer,-12,-1"
    expect run_command("pack log", input: freezer) == cut_short("standard input", 2)
    expect run_command("dump log") == printed("""
      time,segment,temperature,limit
      2027-01-04T09:00:00Z,T-01,41.21875,70
      2027-01-04T09:01:00Z,T-01,41.3125,70

      """)
  })
}

test "a CR alone isn't a line ending, even in a file that isn't the last" with scenarios {
  with_tool(() => {
    write_file("first.csv", "2027-01-04T09:00:00Z,T-01,41,70\r\n2027-01-04T09:01:00Z,T-01,42,70\r")
    write_file("second.csv", "2027-01-04T09:02:00Z,T-01,43,70\r\n")
    expect run_command("pack log first.csv second.csv") == cut_short("first.csv", 2)
  })
}

test "a line with no ending is called cut short, whatever else is wrong with it" with scenarios {
  last = each(
    "2027-01-04T09:0",
    "time,segment,temperature,limi",
    "2027-01-04T09:00:00Z,T-01,41,70",  // It overlaps the row before it.
    "2027-01-04T09:01:00Z,,41,70",
    "2027-01-04T09:01:00Z,T-01,hot,70",
  )

  with_tool(() => {
    expect run_command("pack log", input: "2027-01-04T09:00:00Z,T-01,41,70\n{last}")
      == cut_short("standard input", 2)
  })
}

test "a bad line is reported before a later one that's cut short" with scenarios {
  input = "2027-01-04T09:00:00Z,T-01,95C,70\n2027-01-04T09:01:00Z,T-01,41,7"
  with_tool(() => {
    expect run_command("pack log", input: input) == refused(
      "standard input: line 1: the temperature must be a decimal number from -65504 to 65504"
    )
  })
}

test "a last line that's blank or has the column names needs no ending" with scenarios {
  with_tool(() => {
    write_file("spaces.csv", "2027-01-04T09:00:00Z,T-01,41,70\r\n  ")
    write_file("names.csv", "2027-01-04T09:01:00Z,T-01,42,70\ntime,segment,temperature,limit")
    write_file("empty.csv", "")
    expect run_command("pack log spaces.csv names.csv empty.csv")
      == printed("packed 2 readings, and the log has 2\n")
  })
}

test "a line is whole though it takes several reads, even if they part its CR and LF"
    with scenarios {
  size = each(4094, 4095, 4096, 4097, 200_000)  // The first read is of 4,096 bytes.
  line = "2027-01-04T09:00:00Z,T-01,41,70".pad_start(size)
  with_tool(() => {
    write_file("long", line)
    expect run_command("pack log long") == cut_short("long", 1)
    write_file("long", "{line}\r\n{elsewhere}")
    expect run_command("pack log long") == printed("packed 2 readings, and the log has 2\n")
  })
}

test "a file from Windows is read the same" with scenarios {
  with_tool(() => {
    write_file("windows", "\u{feff}" + monday.replace("\n", "\r\n"))
    expect run_command("pack a monday") == run_command("pack b windows")
    expect read_file_bytes("a") == read_file_bytes("b")
  })
}

test "files from Windows can be piped in one after another" with scenarios {
  with_tool(() => {
    empty = each("", "\u{feff}")
    expect run_command("pack log", input: "\u{feff}{monday}{empty}\u{feff}{tuesday}")
      == printed("packed 5 readings, and the log has 5\n")
  })
}

table Line | template: Str {
  blank    | ""
  names    | "time,segment,temperature,limit"
  quoted   | `"time","segment","temperature","limit"`
  bare_row | "TIME,a,71,70"
  spaced   | ` "TIME", "b", 71, 70`
}

// A file as some logger or spreadsheet might save it. It may have no lines.
data Export { has_mark: Bool, has_crlf: Bool, lines: List<Line> }

// Its rows are a minute apart, and `count` is how many have been written so far.
fn Export.contents(self, edit count: Int) -> Text {
  var contents = if @has_mark { "\u{feff}" } else { "" }
  for line in @lines {
    contents.add(line.template.replace("TIME", timestamp.text(60 * count)))
    contents.add(if @has_crlf { "\r\n" } else { "\n" })
    if line is :bare_row | :spaced { count += 1 }
  }

  contents
}

test "piping files in gives the same log as naming them" (exports: List<Export>) with scenarios {
  with_tool(() => {
    var arguments = "pack named", joined = "", count = 0
    for i, export in exports {
      contents = export.contents(edit count)
      write_file("file{i}", contents)
      arguments.add(" file{i}")
      joined.add(contents)
    }

    summary =
      printed("packed {count.with_noun("reading")}, and the log has {count.with_commas()}\n")
    expect run_command(arguments) == summary
    expect run_command("pack piped", input: joined) == summary
    expect read_file_bytes("piped") == read_file_bytes("named")
  })
}

// Where an input may be among a run's others.
table Place | arguments: Str         | source: Str {
  alone     | "input"                | "input"
  first     | "input monday"         | "input"
  middle    | "monday input tuesday" | "input"
  last      | "monday input"         | "input"
  piped     | ""                     | "standard input"
  dash      | "monday - tuesday"     | "standard input"
}

// Packs the input into a log that starts as `before`, and returns what happened and the log's
// bytes.
fn Place.pack(self, input: [u8], log: Str, before: List<u8>?) -> (CommandResult, List<u8>?) {
  if before is some(bytes) { write_file(log, bytes) }
  write_file("input", input)
  (run_command("pack {log} {@arguments}".trim(), input: input), read_file_bytes(log))
}

fn check_cut(input: [u8], place: Place, has_log: Bool) {
  whole_lines = input[..(input.find_last('\n') else -1) + 1]
  rest = input[whole_lines.size..]
  visible = (rest.strip_prefix("\u{feff}") else rest).trim()
  with_tool(() => {
    if has_log { expect run_command("pack log elsewhere").exit_code == 0 }
    before = read_file_bytes("log")
    (outcome, after) = place.pack(input, "cut", before)
    if visible.is_empty() or visible == Line.names.template or visible == Line.quoted.template {
      expect outcome.exit_code == 0
      expect (outcome, after) == place.pack(whole_lines, "whole", before)
    } else {
      expect outcome == cut_short(place.source, whole_lines.count(byte => byte == '\n') + 1)
      expect after == before
    }
  })
}

test "wherever an input is cut, the run is refused unless all that's left over is skipped" (
  export: Export,
  cut: Size,
  place: Place,
  has_log: Bool,
) with scenarios {
  var count = 0
  contents = export.contents(edit count)
  check_cut(contents.bytes[..cut % (contents.size + 1)], place, has_log)
}

test "every cut of each kind of line is refused or skipped" with scenarios {
  var count = 0
  export = Export { has_mark: true, has_crlf: each(false, true), lines: copy Line.all }
  contents = export.contents(edit count) + `2027-01-04T09:00:00Z,"Kühlraum, 2",-12,-18` + "\n"
  check_cut(contents.bytes[..each(0..contents.size + 1)], :middle, true)
}
