// Compares the commands with the slow models in model.tests and tagged.tests, on generated jobs.
import server/scenarios { CommandResult, read_file, run_command, write_file }
import ../main { with_tool }
import ../model { Family, Glyph, Job, Language, ModelLine, ModelRule }
import ../tagged { Action, Standings, Tag, TaggedJob, is_accepted }

// A list that would count its own lines has them twice.
fn write_list(name: Str, list: Str) {
  is_counted = list.starts_with("{list.lines().size - 1}\n")
  write_file(name, list.repeat(if is_counted { 2 } else { 1 }))
}

// Puts the words on the command line and in two lists by turns, and returns the arguments. A word
// that looks blank can't go in a list.
fn scattered(option: Str, words: Set<Text>) -> Text {
  var arguments = "", lists: List<Text> = ["", ""]
  for index, word in words.keys() {
    if index % 3 == 2 or word.is_blank() {
      arguments.add(" --{option}-word '{word}'")
    } else {
      lists[index % 3].add("{word}\n")
    }
  }

  for index, list in lists {
    write_list("{option}{index}", list)
    arguments.add(" --{option} {option}{index}")
  }

  arguments
}

test "pack prints and saves the words that were asked for, and expand lists them" (job: Job)
    with scenarios {
  (language, plan) = (job.language, job.plan())
  with_tool(() => {
    write_file("job.aff", language.file())
    write_file("job.dic", plan.dictionary)
    start = "pack job.aff job.dic" + scattered("remove", plan.remove)

    // A word with a zero-width space can be kept or removed, but not added.
    barred = plan.add.filter(word => word.contains("\u{200b}"))
    if not barred.is_empty() {
      outcome = run_command(start + scattered("add", plan.add) + " -o job.dic")
      expect outcome.exit_code == 2 and outcome.stderr.contains("U+200B")
      expect read_file("job.dic") == plan.dictionary
    }

    old_words = language.words_of(language.read(plan.dictionary))
    approved = plan.approved.difference(barred.difference(old_words))
    command = start + scattered("add", plan.add.difference(barred))
    printed = run_command(command)
    expect printed.exit_code == 0
    expect language.words_of(language.read(printed.stdout)) == approved
    expect run_command(command + " -o job.dic") == CommandResult { stderr: printed.stderr }
    expect read_file("job.dic") == printed.stdout
    expect run_command("expand job.aff job.dic")
      == CommandResult { stdout: approved.keys().sorted().map(word => word + "\n").join("") }
  })
}

fn listing(standings: Standings, is_wanted: fn([Tag]) -> Bool) -> CommandResult {
  listed = standings.filter((_, tags) => is_wanted(tags)).keys().sorted()
  CommandResult { stdout: listed.map(word => word + "\n").join("") }
}

test "expand and explain give each word the marks that the model does" (job: TaggedJob)
    with scenarios {
  with_tool(() => {
    write_file("job.aff", job.rules())
    write_file("job.dic", job.language.write(job.lines()))
    expanded = run_command("expand job.aff job.dic")
    standings = job.read(job.lines()) else {
      expect expanded.exit_code == 2 and expanded.stderr.contains("has compound flags")
      return
    }

    expect expanded == listing(standings, is_accepted)
    for mark in Tag.all.filter(tag => tag.is_mark) {
      expect run_command("expand job.aff job.dic --only {mark.name}")
        == listing(standings, tags => tags.has(mark))
    }

    for (word, _) in job.request() {
      tags = standings.get(word) else continue
      explained = run_command("explain job.aff job.dic '{word}'")
      expect explained.exit_code == if is_accepted(tags) { 0 } else { 1 }
      names = tags.filter(tag => tag.is_mark).map(tag => tag.name).join(", ")
      note = if tags.has(:only_in_compounds) { "only in compounds" } else { names }
      last = explained.stdout.lines().last() else panic("a word has an answer")
      if note.is_empty() {
        expect last.starts_with("  ") or last.starts_with("{word}: the stem of ")
      } else {
        expect last == "{word}: {note}"
      }
    }
  })
}

// Packs each set of marks as a dictionary of its own that has none, and puts the marks back on.
fn expected_lines(job: TaggedJob, standings: Standings) -> List<ModelLine> {
  var lines = job.lines().filter(line => job.tags_on(line).any(tag => not tag.is_mark))
  for tags, group in standings.keys().group_by(word => copy standings[word]) {
    if tags.any(tag => not tag.is_mark) { continue }
    var bare = group.map(stem => ModelLine { stem, flags: [] })
    if not tags.has(:forbidden) {
      write_file("bare.dic", job.language.write(bare))
      bare = job.language.read(run_command("pack job.aff bare.dic").stdout)
    }

    lines += bare.map(line => ModelLine {
      ..line,
      flags: line.flags + tags.map(tag => job.flag(tag)),
    })
  }

  lines.sorted_by(line => line.stem[..])
}

fn expect_packed_as_modeled(job: TaggedJob, list: List<Text>? = none) {
  with_tool(() => {
    old_file = job.language.write(job.lines())
    write_file("job.aff", job.rules())
    write_file("job.dic", old_file)
    var options = job.request().map(((word, action)) => " --{action.name}-word '{word}'").join("")
    if list is some(listed) {
      write_list("list", listed.map(word => word + "\n").join(""))
      options.add(" --sync list")
    }

    outcome = run_command("pack job.aff job.dic -o job.dic" + options)
    (some(before), some(after)) = (job.read(job.lines()), job.outcome(list)) else {
      expect outcome.exit_code == 2 and read_file("job.dic") == old_file
      return
    }

    lines = expected_lines(job, after)
    if lines.any(line => line.stem.ends_with("\\") and not line.flags.is_empty()) {
      expect outcome.exit_code == 2 and outcome.stderr.contains("would lose its marks")
      return
    }

    expect outcome.exit_code == 0 and read_file("job.dic") == job.language.write(lines)
    expect job.read(lines) == after
    (was, now) = (tagged.accepted_in(before), tagged.accepted_in(after))
    gone = was.difference(now).keys().sorted().map(word => "removed {word}\n")
    reported = if list is none { "" } else { gone.join("") }
    others = outcome.stderr.lines().filter(line => not line.starts_with("affixpack: warning: "))
    expect others.size == reported.lines().size + 1
    expect outcome.stderr.ends_with(
      "{reported}{now.size.with_noun("word", "words")} in {lines.size.with_noun("stem", "stems")} "
        + "({now.difference(was).size} added, {was.difference(now).size} removed)\n"
    )
  })
}

test "pack gives, keeps and clears marks as the model does, or refuses" (job: TaggedJob)
    with scenarios {
  expect_packed_as_modeled(job)
}

test "a sync gives, keeps and clears marks as the model does, or refuses" (
  job: TaggedJob,
  gaps: List<u8>,
  nearby: u8,
) with scenarios {
  expect_packed_as_modeled(job, job.edited_list(gaps.first_items(3), nearby))
}

// A stem that ends with `last` and then "a", and its relative without the "a". The stem's line has
// the tag at this position, or none if that's past the end.
fn small_job(last: Glyph, at: Int, edits: List<(u8, Action)>) -> TaggedJob {
  strip_a = ModelRule {
    flag: :a,
    is_prefix: false,
    combines: true,
    strip: :a,
    add: :empty,
    pattern: :a,
  }

  family = Family { glyphs: [last, :a], flags: [:a] }
  TaggedJob {
    language: Language { rules: [strip_a], full_strip: false, spelling: :letters },
    families: [(family, Tag.all.filter(tag => Int(tag) == at))],
    echoes: [],
    edits,
  }
}

// Drawn jobs seldom name one word twice, or strip a stem down to a backslash.
test "pack agrees with the model for every pair of options on a stem or its relative"
    with scenarios {
  set_time_limit(120s)
  edits: List<(u8, Action)> = [(0, each(Action.all)), (each(0, 1), each(Action.all))]
  expect_packed_as_modeled(small_job(each(:e, :backslash), each(0..=Tag.all.size), edits))
}

test "pack agrees with the model for every option beside a sync of a stem, a relative or others"
    with scenarios {
  set_time_limit(120s)
  (last, relative) = each((Glyph.e, "e"), (Glyph.backslash, "\\"))
  job = small_job(last, each(0..=Tag.all.size), [(each(0, 1), each(Action.all))])
  list = each("{relative}a", "{relative}", "{relative}a {relative}", "other")
  expect_packed_as_modeled(job, list.words().map(word => "{word}"))
}
