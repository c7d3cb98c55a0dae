import ./model_displays { Display }
import ./model_names { Stem }
import ./names { name_of }

test "a row, and how much of its revision and pattern number it shows, are the model's" (
  stem: Stem,
  generated: Display,
  is_folder: Bool,
) {
  extension = if is_folder { "" } else { ".nc" }
  name = stem.text() + extension
  entry = Entry { name, kind: if is_folder { :folder } else { :file(1) } }
  for columns in 4..=32 {
    display = Display { ..generated, columns }
    (machine, row) = (display.machine("mill"), display.row(name, extension))
    expect machine.label(name, is_folder) == row.text
    expect cuts_revision(machine, entry) == row.cuts_revision(name, stem)
    if stem.meaning.pattern is not :absent {
      expect machine.shows_start(name, is_folder, name_of(entry).pattern_end)
        == row.shows_pattern(name, stem)
    }
  }
}
