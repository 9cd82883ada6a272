// Data and helpers that several modules' tests share.
import ./computation { DataFile, Files }
import ./dataset
import ./expansion
import ./machine
import ./panel { Cell, Panel }

pub const workers = """
  id,firm,region,age,wage
  1,10,north,17,5
  2,10,south,30,20
  3,20,north,45,30
  4,30,south,,10
  5,20,north,30,40
  """

pub const firms = "firm,size,sector\n20,200,retail\n10,100,mining\n,7,none\n,8,none\n"

pub const wages = "id,wage\n1,10\n2,20\n3,60\n"

// Each spell begins and ends at a Unix time.
pub const times = """
  y,start,stop
  2,1700000000,1700000075
  8,1700000600,1700000725
  7,1700001200,1700001263
  8,1700001800,1700001817
  3,1700002400,1700002491

  """

pub fn file_of(csv: Str) -> DataFile { :readable(Frozen.of(dataset.parse(csv))) }

// Each pair is a file's name and its CSV.
pub fn files_of(pairs: [(Str, Str)]) -> Files {
  Map.of(pairs, ((name, csv)) => (copy name, file_of(csv)))
}

pub fn files() -> Files {
  var all = files_of([("workers.csv", workers), ("firms.csv", firms)])
  all["gone.csv"] = :unreadable("no such file or folder")
  all
}

// Runs a script, and returns its table t if it makes one.
fn table_of(script: Str, supplied: Files) -> List<Frozen<Panel>>? {
  machine.run(expansion.parse(script), supplied).output("t")
}

// The cells of a table's first panel, column by column.
pub fn cells_in(panels: [Frozen<Panel>]) -> List<List<Cell>> {
  panels[0].columns.map(series => copy series.cells)
}

// Runs a script that makes table t, and returns those cells.
pub fn cells_of(script: Str, supplied: Files) -> List<List<Cell>> {
  cells_in(table_of(script, supplied) else panic("the script makes table t"))
}

// Runs the lines after loading the workers on line 1. Returns the rows of table t without its
// captions, with a slash between rows, or else the error.
pub fn table_after(lines: [Str]) -> Text {
  script = "load \"workers.csv\"\n{lines.join("\n")}"
  supplied = files()
  panels = table_of(script, supplied) catch e { return "line {e.line}: {e.message}" }
  text = panel.render("t", panels else return "no table")
  rows = text.lines().filter(line => not line.is_empty() and not line.starts_with("Table t: "))
  rows.map(row => row.words().list().join(" ")).join(" / ")
}
