// A bad command line is refused, by the name of what's wrong.
import server/scenarios { CommandResult, run_command }
import ./tool { with_tool }

fn expect_refusal(arguments: Str, message: Str) {
  with_tool(() => {
    expect run_command(arguments) == CommandResult { exit_code: 2, stderr: "elect: {message}\n" }
  })
}

test "a ring needs nodes with different numbers" with scenarios {
  expect_refusal("", "a ring needs at least one node")
  expect_refusal("3 1 3", "two nodes have the number 3")
  expect_refusal("4 17 9 17", "two nodes have the number 17")
}

const number_rule =
  "a node's number must be an integer from -9223372036854775808 to 9223372036854775807"

test "a refused node number is named" with scenarios {
  (arguments, word) = each(
    ("3 99999999999999999999 2", "99999999999999999999"),
    ("3 1.5 2", "1.5"),
    ("4 4.5 6", "4.5"),
    ("9223372036854775808", "9223372036854775808"),
    ("1 -9223372036854775809", "-9223372036854775809"),
    ("-- 4 --survey", "--survey"),
  )

  expect_refusal(arguments, "{number_rule}, not {word}")
}

type Slip = too_large(u32) | fraction(u8) | letter | comma(u8) | blank
type Filler = number | flag | option | joined_option

fn mistyped(number: Int, slip: Slip) -> Text {
  match slip {
    :too_large(digits) => "{if number == 0 { 1 } else { number }}{digits.zero_pad(19)}"
    :fraction(digits) => "{number}.{digits}"
    :letter => "{number}x"
    :comma(next) => "{number},{next}"
    :blank => ""
  }
}

test "whatever is wrong with a number, and wherever it is, the refusal names it" (
  number: Int,
  slip: Slip,
  fillers: [Filler; 6],
  place: u8,
  is_survey: Bool,
) with scenarios {
  word = mistyped(number, slip)
  var parts = List.filled_by(fillers.size, at => match fillers[at] {
    :number => "{at + 1}"
    :flag => "--brief"
    :option => "--seed {at}"
    :joined_option => "--loss={at}"
  })

  if is_survey { parts.push("--survey") }
  parts.insert(Int(place) % (parts.size + 1), "'{word}'")
  with_tool(() => {
    result = run_command(parts.join(" "))
    expect result.exit_code == 2 and result.stdout == ""

    // An odd word may be in quotes.
    expect result.stderr.replace("\"", "").ends_with(", not {word}\n")
  })
}

test "a rate at which no election could end is refused" with scenarios {
  option = each("--loss", "--crash")
  expect_refusal("1 2 {option} 100", "{option} must be 0 to 99 (see --help)")
}

test "a plain run refuses a survey's options" with scenarios {
  expect_refusal("3 1 2 --samples 100", "--samples needs --survey")
  expect_refusal("3 1 2 --list", "--list needs --survey")
}

test "a bad survey is refused by the name of what's wrong, before any report" with scenarios {
  (arguments, message) = each(
    ("--survey", "--survey needs at least one ring size"),
    ("--survey 4 1001", "a ring size must be 1 to 1000, not 1001"),
    ("--survey 0", "a ring size must be 1 to 1000, not 0"),
    ("--survey -3", "a ring size must be 1 to 1000, not -3"),
    ("4 99999999999999999999 --survey", "a ring size must be 1 to 1000, not 99999999999999999999"),
    ("--survey --seed 2 4 4.5 6", "a ring size must be 1 to 1000, not 4.5"),
    ("4 4.5 --survey", "a ring size must be 1 to 1000, not 4.5"),
    ("--survey 4 5 4", "the size 4 is given twice"),
    ("--survey 4 --samples 10001", "--samples must be 0 to 10000 (see --help)"),
    ("--survey 9 --samples -1", "--samples must be 0 to 10000 (see --help)"),
    ("--survey 9 --samples few", "--samples has to be an integer (see --help)"),
    ("--survey 4 --trace", "--trace can't be used with --survey"),
  )

  expect_refusal(arguments, message)
}
