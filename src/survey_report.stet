// Prints a survey, one size at a time.
import ./conditions { Conditions }
import ./layout { spaced }
import ./selection { Selection }
import ./survey { Survey }

pub fn print_setup(sizes: [Int], conditions: Conditions) {
  Console.print("Survey of messages, sizes: {spaced(sizes)}")
  layout.print_conditions(conditions)
}

const headings: List<Text> = ["", "fewest", "mean", "most", "cheapest on", "mean retries"]

pub fn print_summary(results: Survey) {
  rows = List.filled_by(results.algorithms.size, column => summary_row(results, column))
  layout.print_table(title(results.selection), headings, rows)
}

fn title(rings: Selection) -> Text {
  if rings.is_exhaustive() {
    return "Size {rings.size}: every ring, {rings.count()} in all"
  }

  "Size {rings.size}: {rings.fixed_count()} fixed rings, {rings.samples} shuffled"
}

fn summary_row(results: Survey, column: Size) -> List<Text> {
  name = results.algorithms[column].title
  (fewest, most) = ("{results.fewest(column).messages}", "{results.most(column).messages}")
  averages = results.averages(column) else return [name, fewest, "-", most, "-", "-"]
  cheapest_on = "{averages.cheapest_on} of {averages.rings}"
  [name, fewest, "{averages.messages}", most, cheapest_on, "{averages.retries}"]
}

pub fn print_extremes(results: Survey) {
  Console.print("")
  for column, algorithm in results.algorithms {
    Console.print("{algorithm.title} fewest: {numbers_of(results, results.fewest(column).index)}")
    Console.print("{algorithm.title} most: {numbers_of(results, results.most(column).index)}")
  }
}

pub fn print_list(results: Survey) {
  Console.print("")
  for index, row in results.costs {
    costs = row.map(cost => "{cost.messages}+{cost.retries}").join(" ")
    Console.print("ring {numbers_of(results, index)}: {costs}")
  }
}

fn numbers_of(results: Survey, index: Size) -> Text {
  spaced(results.selection.ring(index).numbers)
}
