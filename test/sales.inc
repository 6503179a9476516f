// The sales table, which a script appends to the program that it builds.
fn sales() -> Table<Text, Text, Int> {
  Table.of([
    ("jam", "Jan", 1),
    ("jam", "Mar", 2),
    ("oil", "Feb", 7),
    ("tea", "Feb", 4),
    ("tea", "Jan", 10),
  ])
}
