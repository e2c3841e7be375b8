// How players join and leave.
part of game

// The town's other 10 places are kept for the marshals, who are limited by the number of units.
const max_residents = 190

// Other players see a name, so it mustn't be able to pass for part of a message.
pub type Name = Text
  where 1 <= it.size <= 16 and it.bytes.all(byte => byte is 'a'..='z' | '0'..='9')

fn Game.check_name_is_free(self, name: Name) {
  if @players.has(name) { fail Refusal.name_taken }
}

// Returns the unit that the player now leads, which is the first free one unless they chose.
pub fn Game.add_marshal(edit self, name: Name, choice: Act?) -> Act {
  claim leaves_the_rest_alone(old self, self, name)

  // A free name and a free unit are all that it takes, whoever else is in town.
  claim succeeds
    == (not (old @players).has(name) and any unit: Act {
      unit == (choice else unit) and has_no_marshal(old self, unit)
    })

  // No unit gets a second marshal, and nobody takes over a name that's in use.
  claim if succeeds {
    @players.get(name)?.role == :marshal(result)
      and result == (choice else result)
      and every other, player in old @players { other != name and player.role != :marshal(result) }
  }

  act = choice
    else Act.all.first_where(act => @marshal_of(act) is none)
    else fail Refusal.no_free_unit

  if @marshal_of(act) is not none { fail Refusal.unit_taken }
  @check_name_is_free(name)
  @players[name] = Player { role: :marshal(act) }
  act
}

spec fn has_no_marshal(game: Game, act: Act) -> Bool {
  every _, player in game.players { player.role != :marshal(act) }
}

pub fn Game.add_resident(edit self, name: Name) {
  claim leaves_the_rest_alone(old self, self, name)
  claim succeeds == (not (old @players).has(name) and resident_count(old self) < 190)
  claim if succeeds { @neighborhood.walkers.has(name) }

  @check_name_is_free(name)
  residents = @players.count((_, player) => player.role is :resident(_))
  if residents >= max_residents { fail Refusal.town_full }
  @players[name] = Player { role: :resident(errand.deal(edit @rng, @neighborhood.parade, none)) }
  @neighborhood.add_walker(name, :square)
}

spec fn resident_count(game: Game) -> Int {
  game.players.values().count(player => player.role is :resident(_))
}

// A marshal's orders stand until `call_off`, since someone may still need the gap that they make.
pub fn Game.remove_player(edit self, name: Str) {
  claim leaves_the_rest_alone(old self, self, name)
  claim not @players.has(name)

  // A marshal abandons all of their own unit's orders, and no other's.
  claim @era.marshals_gone
    == old @era.marshals_gone
      + if (old @players).get(name)?.role is some(:marshal(_)) { 1 } else { 0 }
  claim every act: Act {
    @abandoned.get(act)
      == if (old @players).get(name)?.role == :marshal(act) {
        Abandoned {
          marshal: name,
          halt_since: (old @abandoned).get(act)?.halt_since else @era,
          turn_since: (old @abandoned).get(act)?.turn_since else @era,
        }
      } else {
        (old @abandoned).get(act)
      }
  }

  // A promise outlasts the marshal who gave it, but nobody is then owed its bonus.
  claim every other: Text {
    @promises.get(other)
      == if other == name {
        none
      } else {
        (old @promises).get(other)
          .map(was => if was.marshal == name { Promise { ..was, marshal: none } } else { was })
      }
  }

  if @players.get(name)?.role is some(:marshal(act)) { @abandon_orders(act, name) }
  @players.swap_remove(name)
  @neighborhood.remove_walker(name)
  @promises.swap_remove(name)
  @on_route_since.swap_remove(name)
  @requests.retain(asker => asker != name)
  for _, edit promise in @promises {
    if promise.marshal == name { promise.marshal = none }
  }
}
