import random
import ./round { Round }
import ./screen

fn main() {
  var rng = random.new(1)
  for line in screen.map(Round.deal(edit rng, 0).view(), []) { Console.print(line) }
}
