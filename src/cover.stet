// Chooses a few candidate lines that cover every word between them. Finding the fewest is the set
// cover problem, which is NP-hard, so this is greedy. Words are numbered from 0.

// `words` has no repeats, and includes the stem.
pub data Candidate { stem: Size, words: List<Size> }

// The best that other stems can do for a word is the size of their largest candidate that has it.
// So this keeps the largest of all, and the largest whose stem is different from that one's.
data Rivals { stem: Size? = none, largest: Size = 0, runner_up: Size = 0 }

data Bid { is_forced: Bool, worth: Int, candidate: Size }

// What a whole line is worth. It divides evenly by every size up to 16.
const line_worth = 720_720

pub spec fn covers(candidates: [Candidate], chosen: [Size], word: Int) -> Bool {
  any index in chosen {
    index < candidates.size and candidates[index].words.has(word)
  }
}

// Returns the positions of the chosen candidates, at most one for each stem. Every word has to be
// the stem of some candidate.
pub fn choose(candidates: [Candidate], word_count: Size) -> List<Size> {
  proved require every candidate in candidates { candidate.words.has(candidate.stem) }
  claim every index in result { index < candidates.size }
  claim every candidate in candidates { covers(candidates, result, candidate.stem) }

  rivals = find_rivals(candidates, word_count)
  var is_covered = List.filled(word_count, false), is_stem = List.filled(word_count, false)
  var chosen = List<Size>(), bids = Heap<Bid>()
  for index, candidate in candidates {
    invariant every earlier in 0..index {
      any bid in bids.items() { bid.candidate == earlier }
    }

    // A word that no other stem forms needs a line anyway, so its relatives come free.
    is_forced = rivals[candidate.stem].apart_from(candidate.stem) == 0
    bids.push(
      Bid { is_forced, worth: worth(candidate, rivals, is_covered), candidate: index },
      wins,
    )
  }

  // A bid only falls as words are covered, so it needn't be revised until it reaches the top.
  while bids.pop(wins) is some(bid) {
    invariant every word in 0..word_count { not is_stem[word] or is_covered[word] }
    invariant every word in 0..word_count {
      not is_covered[word] or covers(candidates, chosen, word)
    }

    // A candidate leaves the heap for good only once its stem is covered, so no word is left out.
    invariant every index, waiting in candidates {
      is_covered.get(waiting.stem) == true or any left in bids.items() { left.candidate == index }
    }

    candidate = candidates[bid.candidate]
    now = worth(candidate, rivals, is_covered)
    if is_stem[candidate.stem] or now == 0 { continue }
    if now < bid.worth {
      bids.push(Bid { ..bid, worth: now }, wins)
      continue
    }

    chosen.push(bid.candidate)
    is_stem[candidate.stem] = true
    spec before = is_covered
    for done, word in candidate.words {
      invariant every other in 0..word_count {
        is_covered[other] == (before[other] or candidate.words[..done].has(other))
      }

      is_covered[word] = true
    }
  }

  chosen
}

fn wins(a: Bid, b: Bid) -> Bool {
  (a.is_forced, a.worth, b.candidate) > (b.is_forced, b.worth, a.candidate)
}

// A word is worth its share of the line that would otherwise have to cover it. Counting words alone
// would take `lock/DGU` and strand `locks` and `lockable`, where `lock/BDGS` and `unlock/DG` do.
fn worth(candidate: Candidate, rivals: [Rivals], is_covered: [Bool]) -> Int {
  claim (result == 0) == every word in candidate.words { is_covered.get(word) == true }

  var total = 0
  for word in candidate.words {
    if is_covered[word] { continue }
    rival_size = rivals[word].apart_from(candidate.stem)
    total += if rival_size == 0 { line_worth } else { line_worth.ceil_div(rival_size) }
  }

  total
}

fn find_rivals(candidates: [Candidate], word_count: Size) -> List<Rivals> {
  var rivals = List.filled(word_count, Rivals {})
  for candidate in candidates {
    for word in candidate.words { rivals[word].add(candidate.stem, candidate.words.size) }
  }

  rivals
}

fn Rivals.add(edit self, stem: Size, size: Size) {
  if @stem == stem {
    @largest = max(@largest, size)
  } else if size > @largest {
    self = Rivals { stem, largest: size, runner_up: @largest }
  } else {
    @runner_up = max(@runner_up, size)
  }
}

// Returns 0 if no other stem forms the word.
fn Rivals.apart_from(self, stem: Size) -> Size {
  if @stem == stem { @runner_up } else { @largest }
}
