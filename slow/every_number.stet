// Begins each of the 9,999 valleys, which takes some minutes. Run it after any change to what
// llamas do, with `stet build slow/every_number.stet && tmp/every_number`.
import parallel
import /site/src/life/valley { Number, Valley, last_number }

fn begins_well(number: Number) -> Bool {
  start = Valley.opening(number)
  start.chain.rings >= 1 and not start.is_won() and start.is_sound()
}

fn main() -> u8 {
  numbers = List.filled_by(last_number, k => Number(k + 1))
  verdicts = parallel.map(numbers, number => begins_well(number))
  failures = numbers.filter(number => not verdicts[number - 1])
  for number in failures {
    Console.print("Valley {number} has no ring, is won or breaks a rule.")
  }

  Console.print("{numbers.size - failures.size} of {numbers.size} valleys begin well.")
  if failures.is_empty() { 0 } else { 1 }
}
