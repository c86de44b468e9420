# This meeting is invented, and so is everyone in it.
Meeting: Mill Lane Allotments Committee
Date: Saturday 6 March 2027
Quorum: 3
Members: Ada Finch (Chair), Bill Okoro, Cora Voss, Dan Mehta, Elsie Tran
Others: Hugh Platt (Beekeeper)

10:00 Present: Finch, Okoro, Voss and Mehta
10:00 Item 1: The water trough
10:00 Finch: The trough by plot 9 leaks again.
10:03 Okoro moves: That we buy a new trough.
10:05 Voss seconds
10:06 Mehta amends: Replace “a new” with “a second-hand”.
10:08 Tran arrives
10:10 Vote: 3 for, 2 against

10:11 Item 2: Bees on plot 14
10:11 Voss stands aside: plot 14 is hers
10:12 Platt: Has to go by half past. Two hives would pollinate the whole site.
10:19 Tran moves: That two hives be allowed on plot 14.
10:21 Okoro seconds
10:23 Vote: 4 for, 1 against

10:24 Item 1 resumed
10:24 Okoro: Knows of a trough at Hatch Farm.
10:27 Recess: to look at the leak
10:34 Mehta leaves
10:37 Resume
10:37 Finch: It’s worse than we thought.
10:39 Vote: 4 for
10:40 Close
