# Notes

## Open questions
- **Should a score outlast its connection?** The spec has no accounts and nothing to save. So a name
  and its score last for one connection, and the name is then free for anyone.
- **Should the parade be able to take any street?** Here it laps a circuit with two forks, whose
  streets are equally long. That keeps it endless and in order whatever the marshals choose.

## Rules that must always hold
1. Parade units keep their order and never overlap.
2. I start across only if the gap will last my whole crossing, so the parade never runs me over.
3. No order given after I have stepped out can close the gap on me.
4. A suggested route crosses only where the parade will have left room when I get there. If I follow
   it and no new order is given, I arrive on the beat that it promised.
5. Halts are brief, and the parade never jams for good.
6. I can finish any errand, even with no marshal to help me.
7. Each errand is paid once, and show points are paid only for an unbroken show.
