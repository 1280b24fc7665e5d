// A program that uses the package. A report's parts come in out of order, and its lines are printed
// as soon as nothing before them is missing.
import blanks { Blank, Item, Limits, Sequence }

fn print_progress(edit report: Sequence<Text>, names: Map<Blank, Text>, signature: Item) {
  for line in report.release() { Console.print("  | {line}") }

  position = report.position(signature)
  if report.blocker() is some(blank) {
    Console.print("Waiting for {names[blank]}. The signature will be at {position}.")
  } else {
    Console.print("Done. The signature is at {position}.")
  }
}

fn main() {
  var report = Sequence<Text>.new()
  report.append("Annual report")
  summary = report.append_blank(Limits { min: 1, max: 2 })
  sales = report.append_blank(Limits.exactly(3))
  outlook = report.append_blank()
  signature = report.append("Signed, the board")
  var names = Map<Blank, Text>.of_pairs([
    (summary, "the summary"),
    (sales, "sales"),
    (outlook, "the outlook"),
  ])

  print_progress(edit report, names, signature)

  report.fill(outlook, [:item("Next year looks fair.")])
  print_progress(edit report, names, signature)

  // The signature's position is now certain, though no sales are in yet.
  report.fill(summary, [:item("It was a good year.")])
  print_progress(edit report, names, signature)

  // Sales passes its work on to two regions, which share the two lines that are left.
  regions = report.fill(sales, [:item("Sales"), :blank(Limits { min: 1 }), :blank(Limits {})])
  (north, south) = (regions.blanks[0], regions.blanks[1])
  names[north] = "the north"
  names[south] = "the south"
  print_progress(edit report, names, signature)

  // This would leave no line for the north.
  _ = report.fill(south, [:item("South: 25"), :item("Islands: 5")]) catch refusal {
    Console.print("The south was refused: {refusal}.")
  }

  report.fill(south, [:item("South and islands: 30")])
  report.fill(north, [:item("North: 40")])
  print_progress(edit report, names, signature)
}
