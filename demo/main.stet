// Keeps a class's marks by student and assignment.
import rowcol { Span, Table }
import unicode

type Marks = Table<Text, Text, Int>

fn print_table(title: Str, marks: Marks) {
  grid = marks.map((_, _, mark) => "{mark}").to_grid_filled("-")
  var lines: List<List<Text>> = [[copy title].list() + grid.column_keys]
  for at, student in grid.row_keys { lines.push([copy student].list() + grid.values[at]) }
  alignments = [unicode.Align.left].list() + List.filled(grid.column_keys.size, unicode.Align.right)
  Console.print(unicode.format_table(lines, alignments))
}

fn subject_of(assignment: Str) -> Text { assignment.cut(' ').0 }

fn main() {
  var marks = Marks.of([
    ("Ann", "art 1", 70),
    ("Ann", "math 1", 90),
    ("Ann", "math 2", 85),
    ("Bo", "art 1", 80),
    ("Bo", "art 2", 65),
  ])

  _ = marks.put("Cy", "math 1", 40)
  print_table("Marks", marks)

  if marks.column("math 1") is some(by_student) {
    for (student, mark) in by_student.pairs() { Console.print("{student} got {mark} in math 1") }
    Console.print("")
  }

  print_table("Art", marks.within(Span.all(), Span.between("art 1", "art 2")))

  // A resit counts only if it's better.
  resits = Marks.of([("Bo", "art 2", 60), ("Cy", "math 1", 55), ("Cy", "math 2", 75)])
  final = marks.combine_all(resits, (first, resit) => max(first else 0, resit else 0))
  print_table("Change", marks.combine_shared(resits, (first, resit) => resit - first))

  totals = final.regroup_columns(subject_of, (a, b) => a + b)
  print_table("Totals", totals.transposed())
}
