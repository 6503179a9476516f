// Turns raw sales into a printed report.
import rowcol { Table }
import unicode

fn sum(a: Int, b: Int) -> Int { a + b }

fn shown(amount: Int?) -> Text {
  if amount is some(n) { "{n}" } else { "-" }
}

fn line(title: Str, amounts: [Int?], total: Int?) -> List<Text> {
  [copy title].list() + amounts.map(shown) + [shown(total)]
}

fn main() {
  records: List<(Text, Text, Int)> = [
    ("tea", "Jan", 3),
    ("tea", "Feb", 4),
    ("jam", "Mar", 2),
    ("tea", "Jan", 5),
    ("jam", "Jan", 1),
    ("oil", "Feb", 7),
  ]

  var sales = Table<Text, Text, Int>.gather(records, sum)
  sales.add("tea", "Jan", 2, sum)

  report = sales.report(
    :listed(["tea", "rye", "jam"]),
    :listed(["Jan", "Feb", "Mar", "Apr"]),
    sum,
  ) catch refusal {
    match refusal {
      :row(product) => Log.line("the product {product} is listed twice")
      :column(month) => Log.line("the month {month} is listed twice")
    }

    return
  }

  var lines: List<List<Text>> = [["Sales"]]
  lines[0] += report.column_keys + ["Total"]
  for at, product in report.row_keys {
    lines.push(line(product, report.values[at], report.row_totals[at]))
  }

  lines.push(line("Total", report.column_totals, report.grand_total))
  alignments = [unicode.Align.left].list() + List.filled(lines[0].size - 1, unicode.Align.right)
  Console.print(unicode.format_table(lines, alignments).trim_end())
  Console.print("Cells not shown: {report.not_shown}")
}
