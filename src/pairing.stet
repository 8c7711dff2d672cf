// Shares out a form's phrases among the spaces that they might be the labels of.
import ./layout { Id }

pub table Side | words: Str {
  left         | "before"
  above        | "above"
  below        | "below"
  right        | "after"
}

// How unlikely a label is. Zero is all but certain.
pub type Doubt = Size

pub data Candidate { ids: List<Id>, side: Side, doubt: Doubt }

// `is_used` says, for each item of the layout, whether it's already the label of something.
fn Candidate.is_free(self, is_used: [Bool]) -> Bool { @ids.all(id => not is_used[id]) }

// Returns the free candidates that are least in doubt, which is more than one if there's a tie.
fn likeliest(candidates: [Candidate], is_used: [Bool]) -> List<Candidate> {
  claim every label in result { candidates.has(label) and label.is_free(is_used) }
  claim every candidate in candidates {
    if candidate.is_free(is_used) {
      result.has(candidate)
        == candidates.all(other => not other.is_free(is_used) or candidate.doubt <= other.doubt)
    }
  }

  claim if result.is_empty() {
    every candidate in candidates { not candidate.is_free(is_used) }
  }

  free = candidates.filter(candidate => candidate.is_free(is_used))
  proof one_is_likeliest(free)
  free.filter(candidate => free.all(other => candidate.doubt <= other.doubt))
}

proof fn one_is_likeliest(candidates: [Candidate]) {
  claim candidates.is_empty() or any best in candidates {
    every other in candidates { best.doubt <= other.doubt }
  }

  if candidates.size > 1 { one_is_likeliest(candidates[1..]) }
}

pub spec fn has_phrase(labels: [Candidate], id: Int) -> Bool {
  any label in labels { label.ids.has(id) }
}

// A space has every candidate that's as likely as one of its labels, unless a phrase of that
// candidate was used from the start or is the label of another space.
pub spec fn keeps_ties(
  candidates: [List<Candidate>],
  labels: [List<Candidate>],
  was_used: [Bool],
) -> Bool {
  every space in 0..min(candidates.size, labels.size) {
    every rival in candidates[space] {
      if labels[space].any(label => rival.doubt <= label.doubt) and not labels[space].has(rival) {
        any id in rival.ids {
          was_used.get(id) == true
            or any other in 0..labels.size { other != space and has_phrase(labels[other], id) }
        }
      }
    }
  }
}

// Every phrase that's used was used from the start, or is a label.
pub spec fn is_accounted_for(is_used: [Bool], labels: [List<Candidate>], was_used: [Bool]) -> Bool {
  every id in 0..is_used.size {
    if is_used[id] {
      was_used.get(id) == true or any space in 0..labels.size { has_phrase(labels[space], id) }
    }
  }
}

pub spec fn are_own(candidates: [List<Candidate>], labels: [List<Candidate>]) -> Bool {
  labels.size == candidates.size and every space, chosen in labels {
    every label in chosen { candidates[space].has(label) }
  }
}

pub spec fn is_taken(candidate: Candidate, is_used: [Bool]) -> Bool {
  any id in candidate.ids { is_used.get(id) == true }
}

// Returns the labels of each space, given its candidates, and marks them as used.
//
// The surest spaces choose first, and what they take is out of the running for the others. So in a
// column of labels and blanks, the blank at one end, which has only one label beside it, decides
// which way the whole column reads. A tie that's still left after that keeps all of its labels.
pub fn pair(candidates: [List<Candidate>], edit is_used: [Bool]) -> List<List<Candidate>> {
  claim result.size == candidates.size and keeps_ties(candidates, result, old is_used)

  // A space only gets its own candidates, and only goes without if they were all taken.
  claim are_own(candidates, result) and is_accounted_for(is_used, result, old is_used)
  claim every space, own in candidates {
    if result[space].is_empty() {
      every candidate in own { is_taken(candidate, is_used) }
    }
  }

  var labels = List.filled(candidates.size, List<Candidate>())
  wanted_by = spaces_by_phrase(candidates, is_used.size)
  everyone: List<Size> = List.filled_by(candidates.size, space => space)
  doubts = Set.of(candidates.flat_map(own => own.map(candidate => candidate.doubt))).keys()
  rounds = doubts.sorted()
  prove every own in candidates {
    every candidate in own { rounds.has(candidate.doubt) }
  }

  for round, doubt in rounds {
    invariant are_own(candidates, labels)
      and have_chosen(candidates, labels, is_used, rounds[..round])
    invariant keeps_ties(candidates, labels, old is_used)
      and is_accounted_for(is_used, labels, old is_used)

    var waiting = copy everyone
    while not waiting.is_empty() {
      invariant are_own(candidates, labels)
        and have_chosen(candidates, labels, is_used, rounds[..round])
      invariant keeps_ties(candidates, labels, old is_used)
        and is_accounted_for(is_used, labels, old is_used)

      taken = choose(candidates, waiting, doubt, edit labels, edit is_used, accepts_ties: false)
      waiting = taken.flat_map(id => wanted_by[id])
    }

    _ = choose(candidates, everyone, doubt, edit labels, edit is_used, accepts_ties: true)
  }

  labels
}

// No space without a label has a free candidate with one of these doubts.
spec fn have_chosen(
  candidates: [List<Candidate>],
  labels: [List<Candidate>],
  is_used: [Bool],
  doubts: [Doubt],
) -> Bool {
  labels.size == candidates.size and every space, own in candidates {
    every candidate in own {
      if labels[space].is_empty() and doubts.has(candidate.doubt) { is_taken(candidate, is_used) }
    }
  }
}

// Lets some spaces choose at the same time, so that two of them may share a phrase. Returns the
// phrases that they took.
fn choose(
  candidates: [List<Candidate>],
  spaces: [Size],
  max_doubt: Doubt,
  edit labels: [List<Candidate>],
  edit is_used: [Bool],
  accepts_ties: Bool,
) -> List<Id> {
  require labels.size == candidates.size
  claim every was_used: List<Bool> {
    if keeps_ties(candidates, old labels, was_used)
        and is_accounted_for(old is_used, old labels, was_used) {
      keeps_ties(candidates, labels, was_used) and is_accounted_for(is_used, labels, was_used)
    }
  }

  claim if are_own(candidates, old labels) { are_own(candidates, labels) }
  claim every id in 0..is_used.size {
    if (old is_used)[id] { is_used[id] }
  }

  claim every s in 0..labels.size {
    if labels[s].is_empty() { (old labels)[s].is_empty() }
  }

  claim every space in spaces {
    if accepts_ties and space < labels.size and labels[space].is_empty() {
      every candidate in candidates[space] {
        candidate.doubt > max_doubt or is_taken(candidate, old is_used)
      }
    }
  }

  var taken = Set<Id>()
  for at, space in spaces {
    invariant every done in spaces[..at] {
      if accepts_ties and done < labels.size and labels[done].is_empty() {
        every candidate in candidates[done] {
          candidate.doubt > max_doubt or is_taken(candidate, is_used)
        }
      }
    }

    invariant every s in 0..labels.size {
      labels[s] == (old labels)[s]
        or ((old labels)[s].is_empty() and labels[s] == likeliest(candidates[s], is_used))
    }

    invariant every id in taken {
      any s in 0..labels.size { has_phrase(labels[s], id) }
    }

    if not labels[space].is_empty() { continue }

    best = likeliest(candidates[space], is_used)
    if best.all(label => label.doubt <= max_doubt) and (accepts_ties or best.size == 1) {
      for label in best { taken.extend(label.ids) }
      labels[space] = best
    }
  }

  for id in taken { is_used[id] = true }
  taken.keys()
}

fn spaces_by_phrase(candidates: [List<Candidate>], item_count: Size) -> List<List<Size>> {
  var spaces = List.filled(item_count, List<Size>())
  for space, own in candidates {
    for candidate in own {
      for id in candidate.ids { spaces[id].push(space) }
    }
  }

  spaces
}
