// Replaces the file at --out with the new dictionary. Nothing else writes a file.
import cli
import io
import ./affixes { Affixes }
import ./inputs { BadInput, Stems, parse_stems, read_stems }
import ./promises { Files, held_agrees, is_revised, keeps_words, reads_agree }
import ./revision { Request }
import ./summary

pub fn check_not_an_input(out: cli.File, input_files: [cli.File]) {
  for input in input_files {
    if io.is_same_file(input.path(), out.path()) {
      fail BadInput { message: "the output would overwrite {input.text()}" }
    }
  }
}

// Saves the new dictionary, and returns its summary.
//
// The dictionary may be the output itself. So it's read during this run's turn at that file, or a
// word that another run had just added could be lost.
pub fn save(
  rules: Affixes,
  dictionary_file: cli.File?,
  request: Request,
  out: Path,
  may_replace: Bool,
) -> Text {
  claim before io.update(path) { path == out }
  claim if succeeds { io.update returned _ and io.update.calls.size == 1 }
  claim if fails { io.update never returned _ }

  var report: Text? = none
  io.update(out, held => {
    // `result` is what's saved. Only reads during this turn count, so the old words aren't stale.
    // If the dictionary is the output, then `held` is one of those reads.
    claim every files: Files {
      if succeeds and reads_agree(files) and held_agrees(files, out, held) {
        is_revised(files, rules, dictionary_file, request, result)
      }
    }

    // Whatever else was read, no word leaves this file unless the user asked for that.
    claim if succeeds and not may_replace and held is some(contents) {
      keeps_words(rules, contents, request, result)
    }

    existing = read_old_stems(rules, dictionary_file, out, held, may_replace)
    revised = revision.revise(rules, existing.entries, request)
    report = summary.describe(revised, existing.warning)
    copy revised.file.bytes
  })

  report else panic("an update that succeeds has called its closure")
}

// `held` is what the output holds now. Fails if that would be discarded, unless `may_replace`.
fn read_old_stems(
  rules: Affixes,
  dictionary_file: cli.File?,
  out: Path,
  held: [u8]?,
  may_replace: Bool,
) -> Stems {
  some(contents) = held else return read_stems(rules, dictionary_file)
  if dictionary_file is some(file) and io.is_same_file(file.path(), out) {
    // If these are hard links, another run may replace the dictionary, so it isn't read again.
    return parse_stems(rules, file, contents)
  }

  stems = read_stems(rules, dictionary_file)
  if not (contents.is_empty() or may_replace) {
    fail BadInput {
      message: "{out.display()} isn't empty. Name it as DICTIONARY to update it, "
        + "or give --replace to discard its words",
    }
  }

  stems
}
