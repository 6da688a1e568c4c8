// The commands and their options. The comments on them are the text of --help.
import cli
import ./roles { Mark }

// Packs a word list into the flagged stems of a Hunspell dictionary.
pub type Command =
  | pack(rules: cli.File, dictionary: cli.File?, PackOptions)  // add and remove words, and repack
  | expand(rules: cli.File, dictionary: cli.File, ExpandOptions)  // print every accepted word
  | explain(rules: cli.File, dictionary: cli.File, words: Words)  // show how each word is formed

pub type Words = List<Text> where it.size > 0

pub data PackOptions {
  add: List<cli.File>,  // add the words of this list, which has one on each line
  remove: List<cli.File>,  // remove the words of this list
  sync: List<cli.File>,  // add the words of this list, and remove every word that isn't added
  add_word: List<Text>,  // add this word
  remove_word: List<Text>,  // remove this word
  keepcase: List<cli.File>,  // add the words of this list, to be accepted only in their own case
  nosuggest: List<cli.File>,  // add the words of this list, never to be suggested
  forbid: List<cli.File>,  // remove the words of this list, and mark them forbidden
  unmark: List<cli.File>,  // first clear the marks of the words of this list
  keepcase_word: List<Text>,  // add this word as keepcase
  nosuggest_word: List<Text>,  // add this word as nosuggest
  forbid_word: List<Text>,  // remove this word, and mark it forbidden
  unmark_word: List<Text>,  // first clear this word's marks
  out: cli.File?,  // write here, which may be DICTIONARY itself, and not to standard output
  replace: Bool,  // discard the words of the file at --out, if it isn't DICTIONARY
} where out is not none or not replace, "--replace needs --out"

pub data ExpandOptions {
  only: Mark?,  // print the words that have this mark instead
}

pub Command is cli.Cli
pub ExpandOptions is cli.Cli { only as "--only MARK" }

pub PackOptions is cli.Cli {
  add as "-a --add LIST",
  remove as "-r --remove LIST",
  sync as "--sync LIST",
  add_word as "--add-word WORD",
  remove_word as "--remove-word WORD",
  keepcase as "--keepcase LIST",
  nosuggest as "--nosuggest LIST",
  forbid as "--forbid LIST",
  unmark as "--unmark LIST",
  keepcase_word as "--keepcase-word WORD",
  nosuggest_word as "--nosuggest-word WORD",
  forbid_word as "--forbid-word WORD",
  unmark_word as "--unmark-word WORD",
  out as "-o --out FILE"
}

pub fn PackOptions.lists(self) -> List<cli.File> {
  @add + @remove + @sync + @keepcase + @nosuggest + @forbid + @unmark
}

pub fn Command.inputs(self) -> List<cli.File> {
  match self {
    :pack(rules, none, options) => [rules] + options.lists()
    :pack(rules, some(stems), options) => [rules, stems] + options.lists()
    :expand(rules, stems, _) | :explain(rules, stems, _) => [rules, stems]
  }
}
