# Notes

## Open questions
None.

## Rules that must always hold
1. Parade units keep their order and never overlap.
2. I start across only if the gap will last my whole crossing, and no later order can close it on me.
3. A suggested route crosses only where the parade will have left room when I get there. If I keep to
   it, I arrive on the beat that it gave unless something is then ordered or called off, and no later
   unless a marshal gives an order or leaves.
4. With nothing in between, `follow` is never slower than `route` said, and `route` straight after a
   `follow` or my grant finds nothing quicker.
5. Halts are brief, and the parade never jams for good.
6. I can finish any errand, even with no marshal to help me.
7. Each errand is paid once, and show points are paid only for an unbroken show. A marshal earns extra
   only for their own promise, once, when it's kept.
8. I hear one line at most about each unit's orders for each beat, and no order that leaves a unit's
   plans changed goes unannounced, unless I have fallen behind on news and am told so.
9. While I wait at a curb, the last time that I was given for my gap is right, for every order and
   call-off before the current beat.
10. However many residents there are, a marshal with a free name can take a free unit.
11. Unless I give up my promise, I arrive by its beat, whatever anyone orders or grants.
12. If nothing changes between `offers` and `grant`, I get that halt and that saving.
13. A marshal's leaving changes no orders but their own unit's, and never calls off a later marshal's.
14. In a full town, the beat keeps time however often marshals send `offers` and `grant`.

## Other rules
These are the ones that neither SPEC.md nor README.md gives.

### Players
- A name is 1 to 16 ASCII letters or digits, and case never matters.
- A name, its role and its score last for one connection, and the name is then free for anyone.
- Players who tie in `scores` are in order of their names.

### The parade
- It laps one circuit with two forks, whose streets are equally long.
- It doesn't spread out again after the mayor's halt. Each beat of that narrows one more gap from 3
  paces to 2, and only another unit's halt widens it again.
- A unit owes its 10 paces even after a halt that was called off partway, but not after one that was
  called off before it had stood for a beat.
- A new `halt` or a grant replaces a planned halt, but a unit that's standing has to `go` first. `go`
  doesn't call off a turn.
- `halt N at X` waits for the next lap if the unit's front has reached X.
- A marshal may delay someone at a curb, even on every lap, unless they have a promise.

### Walking
- A resident starts in the square. Cakes and grandparents take turns, and each errand's two ends are
  on opposite sides of the streets that the mayor last took when it was dealt.
- `walk`, `cross`, `follow`, `stop` and a grant replace a resident's plans, but someone in the street
  finishes crossing first.
- After a new order, a resident keeps to the crossings that they set out for. Another `follow` plans
  afresh.

### Promises
- Any accepted `walk` or `cross` gives up a promise, even the next leg of its directions. A command
  that's refused never does.
- A saving is measured against the standing orders, even if marshals made the delay that it undoes.
  It's paid as it was offered, however early the resident arrives.
- An order that would break several promises is refused for the first name alphabetically, with digits
  before letters.

### Abandoned orders and call-offs
- An order is abandoned when the marshal who gave it leaves. A later marshal's accepted `halt` or
  `grant` makes the halt theirs, and their `turn` the turn, even if it's the same one. If they leave
  without replacing it, that doesn't change whose routes keep it.
- Until it's called off, `route`, `gaps`, `offers` and the times of waits count on it. If a `follow` or
  a grant lets it be called off, that route is planned again without it.
- A delay to a route is measured against when its resident would arrive under the standing orders, even
  if later orders have moved that from the beat that the route gave.
- A call-off that has to wait is tried again at once when a beat falls, an order changes a unit's plans,
  or a resident leaves, takes a route or gives one up. If another marshal's leaving allows it, it comes
  by the end of that beat.
- Units are tried one at a time, in marching order. A unit's halt and turn go together if they can, or
  else the halt alone, or else the turn alone.

### News
- An order or a call-off takes effect at once. It's announced when its beat ends, in marching order,
  and ahead of the next map and news. A unit's line gives what then differs from before that beat's
  orders, as it stood before the parade moved, with the halt first.
- The line names the marshal whose order was accepted last, even if they have left. After a call-off it
  begins `* NAME has left:`, for the last marshal to leave the unit, unless the unit's new marshal gives
  an order on that beat, before or after the call-off.
- Every player hears the line but the marshal whom it names, who does only if a call-off came after they
  took the unit. Someone who has since joined under the same name is another player.
- A wait begins on the first beat that a resident could have stepped out and didn't. `cross`, `follow`
  or a grant at the curb begins a new one.
- When orders have moved the gap of someone who waits, earlier or later, they hear the "you wait at"
  line again on the next beat, and marshals don't. There's no line if they step out on that beat, or
  if the gap is still due on the beat that the last such line gave.
- Everyone hears when the show breaks or mends. Marshals also hear who waits at a curb with a load,
  and who finishes an errand.
- A marshal who joins later isn't told of earlier requests, but `offers` has them.

### Connections
- A line may have 256 bytes, and a longer one ends the connection. So does an unknown command from
  someone who hasn't joined.
- After a burst of 30 lines, a client's lines are read at 10 a second. Each 100 blank lines in a row
  count as one, and fewer don't count.
- A player who is 32 KB behind on news misses some, even of orders, requests and promises, and is told
  so. If that included the time of a gap that they still wait for, they get it on the beat after they
  catch up. One who reads nothing for a minute once the network's buffers are full is disconnected.
- A connection ends after 5 minutes of silence, or after an hour for a player.
- The game's limits are per connection, with none per address. But once three quarters of all the
  connections that fit are taken, the listener lets an Internet address hold only half of them.
