import ./testing/world { Few }

type Number = Int where 0 <= it < 6

// `flip` adds a run, or removes it if it's there.
type Step = flip(Number) | set_banned(player: Few, is_banned: Bool)

test "the leaders match a plain ranking, as runs and bans come and go" (
  runs: [(Few, Few); 6],
  count: Few,
  steps: List<Step>,
) {
  entries = List.filled_by(6, number => {
    (player, score) = runs[number]
    Entry {
      number,
      run: Frozen.of(ranking.Run { id: "r{number}", player: "p{player}", score, replay: "" }),
    }
  })

  var contenders = Contenders.new(), is_in = [false; 6], is_out = [false; 4]
  for step in steps {
    match step {
      :flip(number) => {
        if is_in[number] {
          contenders.remove(entries[number])
        } else {
          contenders.add(entries[number])
        }

        is_in[number] = not is_in[number]
      }
      :set_banned(player, is_banned) => {
        contenders.set_banned("p{player}", is_banned)
        is_out[player] = is_banned
      }
    }

    var expected = List<Entry>(), placed = Set<Int>()
    for entry in entries.sorted_by(entry => -entry.run.score) {
      player = runs[entry.number].0
      if is_in[entry.number] and not is_out[player] and placed.add(player) { expected.push(entry) }
    }

    expect contenders.leaders(count) == expected.first_items(count)
  }
}
