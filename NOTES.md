# Notes

## Open questions
None.

## Rules that must always hold
1. Parade units keep their order and never overlap.
2. I start across only if the gap will last my whole crossing, so the parade never runs me over.
3. No order given after I have stepped out can close the gap on me.
4. A suggested route crosses only where the parade will have left room when I get there. If I follow
   it and no new order is given, I arrive on the beat that it gave.
5. Halts are brief, and the parade never jams for good.
6. I can finish any errand, even with no marshal to help me.
7. Each errand is paid once, and show points are paid only for an unbroken show.
8. I hear one line at most about each unit's orders for each beat, and no order that leaves a unit's
   plans changed goes unannounced, unless I have fallen behind on news and am told so.
9. While I wait at a curb, the last time that I was given for my gap is right, for every order given
   before the current beat.
10. However many residents there are, a marshal with a free name can take a free unit.
11. Unless I give up my promise, I arrive by its beat, whatever anyone orders or grants.
12. If nothing changes between `offers` and `grant`, I get that halt and that saving.
13. A marshal earns extra only for their own promise, once, when it's kept.
14. In a full town, the beat keeps time however often marshals send `offers` and `grant`.
15. A marshal's leaving changes no orders but their own unit's.
16. Once I have taken a unit, an earlier marshal's leaving never calls off an order of mine.
17. If I keep to a route that I was set on, and no marshal then gives an order or leaves, I arrive by
    the beat that it gave.
18. With nothing in between, `follow` is never slower than `route` said, and `route` straight after a
    `follow` or my grant finds nothing quicker.

## Other rules
- A name and its score last for one connection, and the name is then free for anyone.
- The parade laps one circuit with two forks, whose streets are equally long.
- A marshal may delay someone at a curb, even on every lap. Only those in the street, and those with
  a promise, are protected.
- The parade doesn't spread out again after the mayor's halt. Each beat of it narrows one more gap
  from 3 paces to 2, and only another unit's halt widens that again.
- The game's limits are per connection, with none per address. But once three quarters of all the
  connections that fit are taken, the listener lets an Internet address hold only half of them.
- A unit has to march 10 paces between two halts, even if the first was called off partway.
  A halt that's called off before the unit has stood for a beat doesn't count.
- `scores` ranks by the total, and players who tie are in order of their names.
- A new `halt` replaces a planned one, but a unit that's standing has to `go` first. `go` doesn't
  call off a turn.
- `halt N at X` waits for the next lap if the unit's front has reached X.
- When a marshal leaves, their unit's halt and its untaken turn are called off as soon as they can be,
  which is when that closes no gap on anyone, breaks no promise and delays no route that was taken
  since (rules 3, 11 and 17). Both go together if they can, or else the halt alone, or else the turn
  alone. The 10 paces count as after `go`.
- A delay to a route is measured against when its resident would arrive under the standing orders, even
  if later orders have moved that from the beat that the route gave.
- An order counts as left when the marshal who gave it leaves. A later marshal who takes the unit and
  leaves without replacing that order doesn't change whose routes keep it.
- A call-off that had to wait is a new order when it happens, for rules 4 and 9. Until then `route`,
  `gaps`, `offers` and the times of waits count on the order that was left.
- What has to wait is tried again at once when a beat falls, an order is given, or a resident leaves or
  changes plans. If another marshal's leaving frees it, it goes by the end of that beat. Units are
  tried one at a time, in marching order.
- That goes on under a new marshal. Their accepted `halt` or `grant` makes the halt theirs, and their
  `turn` the turn, even if it's the same as the one that was left.
- If a `follow` or a grant lets an order be called off, its route is planned again without that order.
- `walk`, `cross`, `follow` and `stop` replace a resident's plans, but nobody turns back in the street.
- After a new order, a resident keeps to the crossings that they set out for, and still waits for a
  gap that lasts. Another `follow` plans afresh.
- When orders have moved the gap of someone who waits, earlier or later, they hear the "you wait at"
  line again on the next beat, and marshals don't. There's no line if they step out on that beat, or
  if the gap is still due on the beat that the last such line gave.
- A wait begins on the first beat that a resident could have stepped out and didn't. `cross`, `follow`
  or a grant at the curb begins a new one.
- A grant replaces the resident's plans, and any halt that the unit had planned. If she is in the
  street, she finishes crossing first.
- Any accepted `walk` or `cross` gives up a promise, even the next leg of her directions.
- A saving is measured against the standing orders, even if marshals made the delay that it undoes.
- A promise stays at the beat that was given, and pays the saving that was offered, however early
  she then arrives. A command that's refused never gives it up.
- A marshal who joins later isn't told of earlier requests, but `offers` has them.
- Where an order would break several promises, "alphabetically" puts digits before letters.
- A load is picked up or handed over only where a walk ends, and not in passing.
- A resident starts in the square. Cakes and grandparents take turns, and each errand's two ends are
  on opposite sides of the streets that the mayor last took when it was dealt.
- Pedestrians never get in each other's way.
- An order is obeyed and answered at once, but announced when the beat ends, ahead of the next map and
  news. There's a line for each unit whose halt or turn then differs from before that beat's orders,
  in marching order. It gives what differs as it stood before the parade moved, with the halt first.
- That line names the marshal whose order was accepted last, even if they have left, and every other
  player hears it. Someone who has since joined under the same name is another player.
- A call-off is announced in that line, for the beat on which it happens. The line then begins
  `* NAME has left:`, for the last marshal to leave the unit, and everyone hears it. But if the unit's
  new marshal gives an order on that beat, before or after the call-off, the line names them as usual,
  and they hear it only if the call-off came after they took the unit.
- Everyone hears when the show breaks or mends. Marshals also hear who waits at a curb with a load,
  and who finishes an errand.
- A player keeps one role for their connection. A name is 1 to 16 ASCII letters or digits, and case
  never matters.
- The town holds 190 residents, however many marshals there are. Its other 10 places are kept for
  marshals.
- A line may have 256 bytes, and a longer one ends the connection. So does an unknown command from
  someone who hasn't joined.
- After a burst of 30 lines, a client's lines are read at 10 a second. Each 100 blank lines in a row
  count as one, and fewer don't count.
- A player who is 32 KB behind on news misses some, even of orders, requests and promises, and is told
  so. If that included the time of a gap that they still wait for, they get it on the beat after they
  catch up. One who reads nothing for a minute once the network's buffers are full is disconnected.
- A connection ends after 5 minutes of silence, or after an hour for a player.
