// The game's loop, which reads whole lines and prints whole lines.
import cli
import io
import unicode
import ./call { Call }
import ./line
import ./screen
import ./transcript

// Talk Dad through his house on a bad line, until he finds his passport.
data Options {
  seed: Int?,  // play the same call again
}

Options is cli.Cli { seed as "--seed N" }

// Lines that are for the game, and aren't said to Dad.
type Command = help | map | hang_up

table command(typed: Str) -> Command? {
  "help" or "?"                          => :help
  "map"                                  => :map
  "quit" or "exit" or "bye" or "hang up" => :hang_up
  else                                   => none
}

// Capitals and the punctuation around a command make no difference.
fn command_in(words: [line.Word]) -> Command? {
  typed = words.join(" ").lower_ascii()
  bare = unicode.trim_where(typed, c => c == ' ' or unicode.is_punctuation_or_symbol(c))
  command(typed) else command(bare)
}

// Returns when the call ends, the player hangs up or the input runs out.
fn play(edit phone: Call) {
  var input = io.stdin()
  Console.print(screen.turn(phone.greeting, phone))
  while phone.ending() is none {
    typed = input.read_line() else return
    words = line.words_of(typed.utf8_lossy())
    match command_in(words) {
      :help => Console.print(screen.help())
      :map => Console.print(screen.map())
      :hang_up => return
      none if words.is_empty() => {}
      none if not phone.has_time_for(words) => Console.print(screen.too_long(phone.battery))
      none => {
        exchange = phone.say(words)
        Console.print(screen.turn(exchange.reply, phone))
      }
    }
  }
}

fn main() -> u8 {
  options = cli.read<Options>("breaking-up") catch e { return cli.report(e) }
  seed = options.seed else Random.below(1_000_000)
  var phone = Call(seed)
  Console.print(screen.opening())
  play(edit phone) catch e { return io.report(1, "breaking-up: {e}") }
  Console.print("\n{screen.outcome(phone)}\n\n{transcript.of_call(phone)}")
  Console.print("To play this call again, use --seed {seed}.")
  0
}
