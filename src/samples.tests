// Data and helpers that several modules' tests share.
import ./computation { DataFile, Files }
import ./dataset
import ./expansion
import ./machine
import ./panel

pub const workers = """
  id,firm,region,age,wage
  1,10,north,17,5
  2,10,south,30,20
  3,20,north,45,30
  4,30,south,,10
  5,20,north,30,40
  """

pub const firms = "firm,size,sector\n20,200,retail\n10,100,mining\n,7,none\n,8,none\n"

pub const wages = "id,wage\n1,10\n2,20\n3,60\n"

// Each spell begins and ends at a Unix time.
pub const times = """
  y,start,stop
  2,1700000000,1700000075
  8,1700000600,1700000725
  7,1700001200,1700001263
  8,1700001800,1700001817
  3,1700002400,1700002491

  """

pub fn files() -> Files {
  var all = Map<Text, DataFile>()
  all["workers.csv"] = :readable(Frozen.of(dataset.parse(workers)))
  all["firms.csv"] = :readable(Frozen.of(dataset.parse(firms)))
  all["gone.csv"] = :unreadable("no such file or folder")
  all
}

// Runs the lines after loading the workers on line 1. Returns the rows of table t without its
// captions, with a slash between rows, or else the error.
pub fn table_after(lines: [Str]) -> Text {
  supplied = files()
  script = "load \"workers.csv\"\n{lines.join("\n")}"
  state = machine.run(expansion.parse(script), supplied) catch e {
    return "line {e.line}: {e.message}"
  }

  text = panel.render("t", state.output("t") else return "no table")
  rows = text.lines().filter(line => not line.is_empty() and not line.starts_with("Table t: "))
  rows.map(row => row.words().list().join(" ")).join(" / ")
}
