// A set of entries, with a ladder for each player.
import ./ladder { Ladder }
import ./ranking { Entry }

pub type Roster { by_player: Map<Text, Ladder> = Map() }
  claim every player, own in @by_player {
    every entry in own.entries() { entry.run.player == player }
  }

pub fn Roster.new() -> Roster {
  claim every entry: Entry { not result.holds(entry) }
  claim every player: Text { not result.knows(player) }

  Roster {}
}

pub spec fn Roster.holds(self, entry: Entry) -> Bool {
  @by_player.get(entry.run.player) is some(own) and own.entries().has(entry)
}

pub fn Roster.has(self, entry: Entry) -> Bool {
  claim result == @holds(entry)

  @by_player.get(entry.run.player) is some(own) and own.has(entry)
}

// The player has an entry here, or once had.
pub fn Roster.knows(self, player: Str) -> Bool { @by_player.has(player) }

pub spec fn Roster.is_best(self, top: Entry) -> Bool {
  @holds(top) and every other: Entry {
    if @holds(other) and other.run.player == top.run.player {
      other == top or ranking.beats(top, other)
    }
  }
}

pub fn Roster.best_of(self, player: Str) -> Entry? {
  claim if result is some(top) {
    top.run.player == player and @is_best(top)
  } else {
    every entry: Entry {
      if @holds(entry) { entry.run.player != player }
    }
  }

  (try @by_player.get(player)).best()
}

// Returns whether there's an entry that's by none of these players, and is none of these runs.
pub fn Roster.has_other_than(self, players: Set<Text>, runs: Set<Text>) -> Bool {
  claim result == any entry: Entry {
    @holds(entry) and not players.has(entry.run.player) and not runs.has(entry.run.id)
  }

  @by_player.any((player, own) => not players.has(player) and not own.has_only(runs))
}

pub fn Roster.add(edit self, entry: Entry) {
  proved require every other: Entry {
    if @holds(other) { other.number != entry.number }
  }

  claim every other: Entry { @holds(other) == ((old self).holds(other) or other == entry) }
  claim every player: Text {
    @knows(player) == ((old self).knows(player) or player == entry.run.player)
  }

  @by_player.get_or_insert_by(entry.run.player, Ladder.new).add(entry)
}

pub fn Roster.remove(edit self, entry: Entry) {
  proved require @holds(entry)
  claim every other: Entry {
    @holds(other) == ((old self).holds(other) and other != entry)
  }

  claim every player: Text { @knows(player) == (old self).knows(player) }

  // The ladder stays even if it's empty, since that's how a board knows who has played on it.
  @by_player[entry.run.player].remove(entry)
}
