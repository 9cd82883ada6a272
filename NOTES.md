# Notes

## Rules that must always hold
1. Whenever the full script runs successfully, the slice runs too, and makes exactly the same table,
   to the last bit of every number, however many stages lie behind that table. So a step that drops or
   reorders rows is kept whenever it can affect the table, even if it mentions only other columns.
2. The statements that survive are the author's own, in the author's order, and each says which line
   it came from.
3. What the table doesn't depend on is left out.
4. I'm never told that the two versions agree, and `slice --data` never exits with 0, unless both ran
   on my data and did agree.
5. Any table that `slice` shows me is the one that the written slice makes on my data.
6. An author's script can't read outside the data folder. `-o` replaces a file only if it's empty or
   begins with `# Table `, however the file is named, with or without `--data`. Even then, it never
   replaces the script that's being sliced, or a file that this script names under `--data`.
7. Loading a saved dataset gives me the data exactly as it was at its latest `save`, whatever has run
   since.
8. The same script and data give me the same numbers on every run.
9. A `draw` gives every remaining row a number that's at least 0 and below 1, and changes no other
   column.
10. A regression never gives estimates for exactly collinear columns, in any order, however large
    their values and however many rows there are.

## Other rules

### Scripts
- Lines end with LF or CR LF. A lone CR with text after it is refused, even in a comment, and so is a
  control character in a line's code. Either could hide text from the editor.
- Blocks, calls and expressions can nest 500 deep. Each operator in a chain counts as a level, and so
  does the innermost statement or value.
- A procedure that nothing calls can have any mistake in a statement, so long as each block has its
  `end`. Control characters and blocks that nest too deep are refused even there.
- A `while` that never ends isn't detected, in the full script or in a slice that's run alone. Slicing
  without `--data` still works.

### Slices
- The author's comments and blank lines aren't copied into a slice, since they may describe what was
  cut. Its lines are indented afresh.
- Origins are lines of the file that was sliced, even if that file is itself a slice.
- A slice may also add to other tables, where a kept line does that in a kept call or pass.
- A line is kept or cut whole if its list can't be found until its placeholders are filled. That's so
  when a placeholder supplies the variable or the `in` of a `for`, the colon of a `merge` or the `by`
  of a `collapse`. In any other list, a placeholder counts as one item, however many it stands for.
- The header lists a column that's merged from a saved dataset, if that took it from a loaded or
  appended file. It doesn't list one that's merged straight from a file.

### Files
- A data file's path can have `./`, but it can't be absolute or have `..`, even to come back inside.
- A data file that's missing or damaged is an error only if the run gets to it.
- If a file that the script names under `--data` can't be looked at, as with a link that leaves the
  folder, `-o` replaces no existing file, even if the run would never get to that one.
- `-o` takes `/dev/stdout`, `/dev/stderr`, `/dev/fd/N` and a link straight to one of them for a device,
  even if the shell has sent that stream to a file.

### Data and tables
- Only the rows that are left decide whether an `append` mixes numbers and text in a column. Once it
  has, dropping rows or appending more doesn't mend that column, but a `derive`, a `draw` or a
  `merge` can replace it. A `replace` reads it, and a `save` doesn't.
- An appended column that's missing in every row holds text if it did on either side.
- A `draw` with no rows left uses no numbers, but still needs a `seed`.
- A long id that ends in a bare point, such as `9007199254740993.`, is text.
- A number is printed with all of its whole part, even if that has more than six digits. One that's
  closer to 0 than 1e-95 is printed in full, with an exponent.
