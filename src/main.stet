// You're Breaking Up, Dad: a game played by typing lines.
import ./screen

fn main() { Console.print(screen.map()) }
