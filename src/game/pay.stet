// The points for errands, promises and the show, and the ranking.
part of game

// The marshals share in every errand, which is their reason to open gaps.
fn Game.pay_errand(edit self, runner: Str, points: Int) {
  claim if (old @players)[runner].role is :resident(_) {
    residents_points(self) == residents_points(old self) + points
  }

  claim every name: Text { @players.has(name) == (old @players).has(name) }
  claim every name, was in old @players {
    @players[name].role == was.role
      and @players[name].show_points == was.show_points
      and @players[name].errand_points
        == was.errand_points
          + (if name == runner { points } else { 0 })
          + (if was.role is :marshal(_) { points / 2 } else { 0 })
  }

  @players[runner].errand_points += points
  for _, edit player in @players {
    if player.role is :marshal(_) { player.errand_points += points / 2 }
  }
}

spec fn residents_points(game: Game) -> Int {
  game.players.values()
    .sum(player => if player.role is :resident(_) { player.errand_points } else { 0 })
}

fn Game.pay_bonuses(edit self, kept: Map<Text, Promise>) {
  claim every name: Text { @players.has(name) == (old @players).has(name) }
  claim every name, was in old @players {
    @players[name].role == was.role
      and @players[name].show_points == was.show_points
      and @players[name].errand_points
        == was.errand_points
          + if was.role is :marshal(_) { bonuses_of(name, kept.values()) } else { 0 }
  }

  claim residents_points(self) == residents_points(old self)

  promises = kept.values()
  for name, edit player in @players {
    if player.role is not :marshal(_) { continue }
    player.errand_points += promises.sum(promise => if promise.marshal == name {
      promise.bonus
    } else {
      0
    })
  }
}

spec fn bonuses_of(marshal: Text, kept: [Promise]) -> Int {
  kept.sum(promise => if promise.marshal == marshal { promise.bonus } else { 0 })
}

// Whether each marshal gained half of what the residents did between them, and the bonus of each
// promise of theirs in `kept`.
spec fn marshals_were_paid(before: Game, after: Game, kept: [Promise]) -> Bool {
  every name, was in before.players {
    if was.role is :marshal(_) {
      after.players.get(name) is some(now)
        and now.role == was.role
        and 2 * (now.errand_points - was.errand_points - bonuses_of(name, kept))
          == residents_points(after) - residents_points(before)
    }
  }
}

fn Game.pay_cheer(edit self, cheer: Int) {
  claim every name: Text { @players.has(name) == (old @players).has(name) }
  claim every name, was in old @players {
    @players[name].role == was.role
      and @players[name].errand_points == was.errand_points
      and @players[name].show_points == was.show_points + cheer
  }

  claim residents_points(self) == residents_points(old self)

  for _, edit player in @players { player.show_points += cheer }
}

// The players' names, from the highest total down, and in alphabetical order where totals tie.
pub fn Game.ranking(self) -> List<Text> {
  claim is_permutation(result, @players.keys())
  claim every lower in 0..result.size {
    every higher in 0..lower {
      total_of(self, result[higher]) >= total_of(self, result[lower])
    }
  }

  @players.keys().sorted_by(name => (-@player(name).score(), name[..]))
}

spec fn total_of(game: Game, name: Text) -> Int {
  player = game.players.get(name) else return 0
  player.errand_points + player.show_points
}
