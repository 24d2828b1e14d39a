// What a plain run's report and a survey's both print, so that they look alike.
import unicode
import ./conditions { Conditions }

// Writes the numbers as a command line takes them.
pub fn spaced(numbers: [Int]) -> Text { numbers.map(number => "{number}").join(" ") }

pub fn print_conditions(conditions: Conditions) {
  Conditions { faults, seed, counting } = conditions
  Console.print(
    "Faults: loss {faults.loss}%, repeat {faults.repeat}%, crash {faults.crash}%, seed {seed}"
  )

  if counting == :textbook { Console.print("Counting: the announcement is left out") }
}

// Each row has a name, and then its figures.
pub fn print_table(title: Str, headings: List<Text>, rows: [List<Text>]) {
  alignments = List.filled_by(headings.size, column => {
    if column == 0 { unicode.Align.left } else { unicode.Align.right }
  })

  print_heading(title)
  Console.print(unicode.format_table([headings] + rows, alignments).trim_end())
}

pub fn print_heading(title: Str) { Console.print("\n== {title} ==") }
