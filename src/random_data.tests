// Random data files for random scripts to run on. They have ties, missing values and fractions that
// add up differently in a different order, and some have few rows or none.
import random { Rng }
import ./computation { DataFile, Files }
import ./samples { file_of }

const regions: List<Str> = ["north", "south", "east, #2", ""]

fn number(edit rng: Rng) -> Text {
  match rng.below(8) {
    0 => ""
    1 | 2 => "30"
    3 => "{rng.between(-5, 5)}"
    else => "{F64(rng.below(400)) / 7.0}"
  }
}

// Makes a file with a row for each of `keys`. Every file has an age and a wage, so that a load or a
// merge that's wrongly cut gives a different table, and not just an error.
fn file(edit rng: Rng, key_names: Str, keys: [Text]) -> DataFile {
  var rows = keys.map(key => "{key},{number(edit rng)},{number(edit rng)}\n")
  rng.shuffle(edit rows)
  file_of("{key_names},age,wage\n{rows.join("")}")
}

fn people(edit rng: Rng) -> DataFile {
  count = if rng.chance(0.1) { rng.below(3) } else { rng.between(5, 12) }
  keys = List.filled_by(count, at => {
    region = regions[if at == 0 { 0 } else { rng.below(regions.size) }]
    "{at + 1},{rng.between(1, 4) * 10},\"{region}\""
  })

  file(edit rng, "id,firm,region", keys)
}

// workers.csv and later.csv can be loaded, and any of these can be merged.
pub fn files(edit rng: Rng) -> Files {
  var all = Map<Text, DataFile>()
  all["workers.csv"] = people(edit rng)
  all["later.csv"] = people(edit rng)
  all["firms.csv"] = file(edit rng, "firm", ["10", "20", "30", ""])
  all["regions.csv"] = file(edit rng, "region", ["north", `"east, #2"`, "west"])
  all["plants.csv"] = file(edit rng, "firm,region", ["10,north", "10,south", "20,north"])
  all
}
