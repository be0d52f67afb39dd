// Entries in order of rank, with the best first.
import sorted
import ./ranking { Entry }

// Ascending keys put the best entry first.
pub type SortKey = (Int, Int)

pub fn sort_key(entry: Entry) -> SortKey {
  (-1 - entry.run.score, entry.number)  // Unlike plain negation, this can't overflow.
}

pub type Ladder { by_rank: sorted.SortedMap<SortKey, Entry> }
  claim @by_rank.is_valid()
  claim every row in @by_rank.entries() { row.key == sort_key(row.value) }

pub fn Ladder.new() -> Ladder {
  claim result.entries().is_empty()

  Ladder { by_rank: sorted.SortedMap.new() }
}

pub spec fn Ladder.entries(self) -> [Entry] { @by_rank.entries().map(row => row.value) }

pub spec fn Ladder.is_led_by(self, top: Entry) -> Bool {
  @entries().has(top) and every other in @entries() { other == top or ranking.beats(top, other) }
}

pub fn Ladder.has(self, entry: Entry) -> Bool {
  claim result == @entries().has(entry)

  @by_rank.get(sort_key(entry)) == entry
}

pub fn Ladder.has_only(self, runs: Set<Text>) -> Bool {
  claim result == every entry in @entries() { runs.has(entry.run.id) }

  spec entries = @entries()
  for at, row in @rows() {
    invariant at <= entries.size and _rest.entries().map(rest => rest.value) == entries[at..]
    invariant every earlier in 0..at { runs.has(entries[earlier].run.id) }

    prove row.value == entries[at]
    if not runs.has(row.value.run.id) { return false }
  }

  true
}

fn Ladder.rows(self) -> sorted.Iter<SortKey, Entry> {
  claim result.entries().map(row => row.value) == @entries()

  @by_rank.iter()
}

pub fn Ladder.best(self) -> Entry? {
  claim result == @entries().first()
  claim if result is some(top) { @is_led_by(top) } else { @entries().is_empty() }

  @by_rank.first()?.value
}

// Returns the best `count` entries, or all of them if there are fewer.
pub fn Ladder.first(self, count: Int) -> List<Entry> {
  proved require count >= 0
  claim result == @entries()[..min(count, @entries().size)]

  spec entries = @entries()
  var found = List<Entry>()
  for at, row in @rows() {
    invariant at <= entries.size and _rest.entries().map(rest => rest.value) == entries[at..]
    invariant at <= count and found == entries[..at]

    if at == count { break }
    found.push(row.value)
  }

  found
}

pub fn Ladder.add(edit self, entry: Entry) {
  proved require every other in @entries() { other.number != entry.number }
  claim @entries().has(entry)
  claim every other in (old self).entries() { @entries().has(other) }
  claim every other in @entries() { other == entry or (old self).entries().has(other) }

  _ = @by_rank.put(sort_key(entry), entry)
}

pub fn Ladder.remove(edit self, entry: Entry) {
  proved require @entries().has(entry)
  claim every other in (old self).entries() { other == entry or @entries().has(other) }
  claim every other in @entries() { other != entry and (old self).entries().has(other) }

  _ = @by_rank.remove(sort_key(entry))
}

pub proof fn Ladder.entries_are_best_first(self) {
  claim every later in 0..@entries().size {
    every earlier in 0..later { ranking.beats(@entries()[earlier], @entries()[later]) }
  }

  @by_rank.is_ascending_when_valid()
}
