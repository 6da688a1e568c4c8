// The affixpack command: its arguments, its files and its exit codes.
import cli
import io
import system
import ./affixes { Affixes }
import ./command_line { Command, PackOptions }
import ./explanation
import ./inputs { BadInput }
import ./marks
import ./meaning
import ./promises {
  Files, adds_only_matches, are_ended, are_rules_of, holds_rules, is_answer, is_expanded,
  is_explained, is_packed, is_request_of, is_revised, reads_agree, syncs_a_word, text_of,
}
import ./revision { Contradiction, Refusal, Request }
import ./roles { Mark }
import ./saving { save }
import ./summary
import ./words

// Nothing is written but the output, and that only whole.
claim never uses files except [files.read, io.update]
claim never uses io.update except [save]
claim never uses save except [pack]

claim before io.update(path) {
  any cli.read<Command>(_, _, _, _, _) returned :pack(_, _, options) {
    options.out is some(out) and path == out.path()
  }
}

// Nothing is printed but the help and what the command line's command prints.
claim never uses Stdout except [run, cli.read, cli.report]

claim before run(command) {
  not run called
    and any cli.read<Command>(_, _, _, _, _) returned asked { identical(asked, command) }
}

fn pack(rules_file: cli.File, dictionary_file: cli.File?, options: PackOptions) {
  claim every files: Files {
    if succeeds and options.out is none and reads_agree(files) {
      io.printed() is some(output)
        and is_packed(files, rules_file, dictionary_file, options, output)
    }
  }

  // The writers are never told that a word was added or marked when the checker won't match it.
  claim every files: Files {
    if succeeds and reads_agree(files) { adds_only_matches(files, rules_file, options) }
  }

  // A file that was named in place of the rules never wipes the dictionary.
  claim every files: Files {
    if succeeds and reads_agree(files) { holds_rules(files, rules_file) }
  }

  // An empty list never wipes the dictionary, whatever the other options add.
  claim every files: Files {
    if succeeds and reads_agree(files) and options.sync.size > 0 { syncs_a_word(files, options) }
  }

  // Nor does a list that was cut in a word take out the words that it has lost.
  claim every files: Files {
    if succeeds and reads_agree(files) { are_ended(files, options.sync) }
  }

  // With --out, it's `save` that reads the dictionary, and its claim takes over from this one.
  claim before save(rules, dictionary, request, out, may_replace) {
    identical(dictionary, dictionary_file)
      and may_replace == options.replace
      and options.out is some(file)
      and out == file.path()
      and every files: Files {
        if reads_agree(files) {
          are_rules_of(files, rules_file, rules) and is_request_of(files, options, request)
        }
      }
  }

  claim if succeeds and options.out is not none {
    save returned _ and save.calls.size == 1 and io.printed() == ""
  }

  rules = inputs.read_rules(rules_file)
  inputs.check_rules_for_packing(rules_file, rules)
  request = inputs.read_request(rules, options)
  prove every files: Files {
    if reads_agree(files) { adds_only_matches(files, rules_file, options) }
  } by {
    prove is_request_of(files, options, request)
    prove every word: Text {
      rules.checker.matches(word) == meaning.can_match(text_of(files, rules_file), word)
    }
  }

  report = match options.out {
    none => print_packed(rules, dictionary_file, request)
    some(out) => {
      saving.check_not_an_input(out, [rules_file] + options.lists())
      save(rules, dictionary_file, request, out.path(), options.replace)
    }
  }

  io.print_error(report)
}

// Prints the new dictionary, and returns its summary.
fn print_packed(rules: Affixes, dictionary_file: cli.File?, request: Request) -> Text {
  claim every files: Files {
    if succeeds and reads_agree(files) {
      io.printed() is some(output) and is_revised(files, rules, dictionary_file, request, output)
    }
  }

  existing = inputs.read_stems(rules, dictionary_file)
  revised = revision.revise(rules, existing.entries, request)
  io.with_stdout(add => add(revised.file))
  summary.describe(revised, existing.warning)
}

fn expand(rules_file: cli.File, dictionary_file: cli.File, only: Mark?) {
  claim every files: Files {
    if succeeds and reads_agree(files) {
      io.printed() is some(output) and is_expanded(files, rules_file, dictionary_file, only, output)
    }
  }

  rules = inputs.read_rules(rules_file)
  entries = inputs.read_stems(rules, dictionary_file).entries
  listed = match only {
    some(mark) => marks.marked_words(rules, entries, mark)
    none => marks.accepted_words(rules, entries)
  }

  io.with_stdout(add => add(words.format_list(listed)))
}

// Returns true if the dictionary accepts all the words.
fn explain(rules_file: cli.File, dictionary_file: cli.File, asked: [Text]) -> Bool {
  claim every files: Files {
    if succeeds and reads_agree(files) {
      io.printed() is some(output)
        and is_explained(files, rules_file, dictionary_file, asked, output, result)
    }
  }

  for word in asked { inputs.check_word(word) }
  rules = inputs.read_rules(rules_file)
  report = explanation.explain(rules, inputs.read_stems(rules, dictionary_file).entries, asked)
  io.with_stdout(add => add(report.text))
  report.accepts_all
}

fn run(command: Command) -> u8 {
  claim every files: Files {
    if succeeds and reads_agree(files) {
      io.printed() is some(output) and is_answer(files, command, output, result)
    }
  }

  claim before pack(rules_file, dictionary_file, options) {
    identical(command, :pack(rules_file, dictionary_file, options))
  }

  claim if succeeds and command is :pack(_, _, _) { pack returned _ }

  // A run that fails hasn't saved anything.
  claim if fails { io.update never returned _ }

  inputs.check_pipes(command.inputs())
  match command {
    :pack(rules_file, dictionary_file, options) => pack(rules_file, dictionary_file, options)
    :expand(rules_file, dictionary_file, options) =>
      expand(rules_file, dictionary_file, options.only)
    :explain(rules_file, dictionary_file, asked) => {
      if not explain(rules_file, dictionary_file, asked) { return 1 }
    }
  }

  0
}

fn main() -> u8 {
  claim every run(_) returned code { result == code }
  claim every run(_) failed _ { result == 2 }
  claim run called or cli.read failed _

  command = cli.read<Command>("affixpack") catch e { return cli.report(e) }
  run(command) catch failure {
    message = match failure {
      BadInput(bad) => bad.message
      Contradiction(both) => "can't both add and remove {both.words.join(", ")}"
      Refusal(refusal) => refusal.message
      io.Error(error) => "{error.unquoted()}"
    }

    io.report(2, "affixpack: {system.unquoted_line(message)}")
  }
}
