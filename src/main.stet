// The affixpack command: its arguments, its files and its exit codes.
import cli
import io
import system
import ./affixes { Affixes }
import ./dictionary { Entry }
import ./lines { Mistake }
import ./stem_file
import ./words

// Packs a word list into the flagged stems of a Hunspell dictionary.
type Command =
  | expand(rules: cli.File, dictionary: cli.File)  // print every word that a dictionary accepts

Command is cli.Cli

// Something in the files or the arguments that the user has to mend.
data BadInput { message: Text }

fn parse_file<T: Owned>(file: cli.File, parse: fn([u8]) -> T fails Mistake) -> T {
  contents = io.read(file.path())
  parse(contents) catch mistake {
    fail BadInput { message: "{file.text()}:{mistake.line_number}: {mistake.message}" }
  }
}

fn read_entries(rules: Affixes, file: cli.File) -> List<Entry> {
  parse_file(file, contents => stem_file.parse(rules, contents))
}

fn run(command: Command) -> u8 {
  match command {
    :expand(rules_file, dictionary_file) => {
      rules = parse_file(rules_file, affixes.parse)
      accepted = dictionary.expand(rules, read_entries(rules, dictionary_file))
      io.with_stdout(add => add(words.format_list(accepted)))
      0
    }
  }
}

fn main() -> u8 {
  command = cli.read<Command>("affixpack") catch e { return cli.report(e) }
  run(command) catch failure {
    message = match failure {
      BadInput(bad) => bad.message
      io.Error(error) => "{error.unquoted()}"
    }

    io.report(2, "affixpack: {system.unquoted_line(message)}")
  }
}
