import ./screen

fn main() {
  for line in screen.map() { Console.print(line) }
}
