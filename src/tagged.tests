// The model's marks and compound lines, as README.md gives them under "Marks" and "Compounds". It
// calls none of the program's code.
import ./model { Family, Language, ModelLine }

pub table Tag       | setting: Str                   | is_mark: Bool {
  keepcase          | "KEEPCASE"                     | true
  nosuggest         | "NOSUGGEST"                    | true
  forbidden         | "FORBIDDENWORD"                | true
  compound          | "COMPOUNDRULE 1\nCOMPOUNDRULE" | false
  only_in_compounds | "ONLYINCOMPOUND"               | false
}

pub table Action | adds: Bool | removes: Bool | tag: Tag? {
  add            | true       | false         | none
  remove         | false      | true          | none
  keepcase       | true       | false         | :keepcase
  nosuggest      | true       | false         | :nosuggest
  forbid         | false      | true          | :forbidden
  unmark         | false      | false         | none
}

// `echoes` are lines for words near the families, so that lines overlap. `edits` name such words
// too.
pub data TaggedJob {
  language: Language,
  families: List<(Family, List<Tag>)>,
  echoes: List<(u8, Tag?)>,
  edits: List<(u8, Action)>,
} where 1 <= families.size <= 3 and echoes.size <= 3 and edits.size <= 4

// Each word that a line forms, with its tags in order.
pub type Standings = Map<Text, List<Tag>>

pub fn is_accepted(tags: [Tag]) -> Bool {
  not (tags.has(:forbidden) or tags.has(:only_in_compounds))
}

pub fn accepted_in(standings: Standings) -> Set<Text> {
  Set.of(standings.filter((_, tags) => is_accepted(tags)).keys())
}

pub fn TaggedJob.flag(self, tag: Tag) -> Text {
  match @language.spelling {
    :number | :long => "{30 + Int(tag)}"
    else => "{5 + Int(tag)}"
  }
}

pub fn TaggedJob.rules(self) -> Text {
  @language.file() + Tag.all.map(tag => "{tag.setting} {@flag(tag)}\n").join("")
}

pub fn TaggedJob.tags_on(self, line: ModelLine) -> List<Tag> {
  Tag.all.filter(tag => line.flags.has(@flag(tag)))
}

// The first tag settles whether it's a compound line.
fn TaggedJob.tagged(self, line: ModelLine, tags: [Tag]) -> ModelLine {
  if line.stem.ends_with("\\") { return ModelLine { ..line, flags: [] } }
  first = tags.first() else return line
  flags = tags.filter(tag => tag.is_mark == first.is_mark).map(tag => @flag(tag))
  ModelLine { ..line, flags: if first.is_mark { flags + line.flags } else { flags } }
}

fn TaggedJob.word_at(self, position: u8) -> Text {
  near = @families.flat_map(((family, _)) => @language.neighbors(@language.line_of(family).stem))
  near[Int(position) % near.size]
}

pub fn TaggedJob.lines(self) -> List<ModelLine> {
  @families.map(((family, tags)) => @tagged(@language.line_of(family), tags.first_items(3)))
    + @echoes.map(((at, tag)) => {
      @tagged(ModelLine { stem: @word_at(at), flags: [] }, Tag.all.filter(other => other == tag))
    })
}

pub fn TaggedJob.request(self) -> List<(Text, Action)> {
  @edits.map(((at, action)) => (@word_at(at), action))
}

// Returns none if a second line forms a compound line's stem.
pub fn TaggedJob.read(self, lines: [ModelLine]) -> Standings? {
  var standings = Standings()
  for word in @language.words_of(lines) {
    forming = lines.filter(line => @language.ways(line.stem, line.flags, word) > 0)
    own = forming.filter(line => line.stem == word)
    found = (if own.is_empty() { forming } else { own }).flat_map(line => @tags_on(line))
    if forming.size > 1 and found.any(tag => not tag.is_mark) { return none }
    standings[word] = if found.has(:forbidden) {
      [:forbidden]
    } else {
      Tag.all.filter(tag => found.has(tag))
    }
  }

  standings
}

// The list that the writers might keep: the accepted words that could be added, less some that they
// deleted, and one word nearby.
pub fn TaggedJob.edited_list(self, gaps: [u8], nearby: u8) -> List<Text> {
  var list = accepted_in(@read(@lines()) else Standings()).keys()
  for gap in gaps {
    if not list.is_empty() { list.remove(Int(gap) % list.size) }
  }

  (list + [@word_at(nearby)]).filter(word => not word.contains("\u{200b}"))
}

// What packing should leave, or none if it has to be refused. `list` is the list to sync, if any.
pub fn TaggedJob.outcome(self, list: List<Text>?) -> Standings? {
  var standings = try @read(@lines())
  var request = @request()
  if list is some(lines) {
    listed = lines.filter(line => not line.is_blank())
    if listed.is_empty() { return none }
    request += listed.map(word => (copy word, Action.add))
    for word in accepted_in(standings) {
      if not request.any(((other, action)) => other == word and action.adds) {
        request.push((word, :remove))
      }
    }
  }

  for (word, action) in request {
    if action is not :unmark { continue }
    tags = copy standings.get(word) else continue
    standings[word] = tags.filter(tag => not tag.is_mark)
    if tags.has(:forbidden) { standings.swap_remove(word) }
  }

  for (word, action) in request {
    tags: List<Tag> = copy standings.get(word) else []
    is_marked = action.tag is not none
    if (action.adds and not is_accepted(tags))
        or (action.adds and request.any(((other, second)) => other == word and second.removes))
        or ((action.adds or is_marked) and word.contains("\u{200b}"))
        or (is_marked and word.ends_with("\\"))
        or ((action.removes or is_marked) and tags.any(tag => not tag.is_mark)) {
      return none
    }

    if action.adds {
      standings[word] = Tag.all.filter(tag => tags.has(tag) or action.tag == tag)
    } else if action is :forbid {
      standings[word] = [:forbidden]
    } else if action is :remove and not tags.has(:forbidden) {
      standings.swap_remove(word)
    }
  }

  standings
}
