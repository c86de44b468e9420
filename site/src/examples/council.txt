# This meeting is invented, and so is everyone in it.
Meeting: Saltmarsh Town Council
Date: Thursday 12 November 2026
Quorum: 8
Members: Amara Okafor (Chair), Tom Reyes, Gwen Hale, Ivy Shaw, Dev Banerjee, Fiona Lindqvist
Members: Owen Pryce, Maud Whitlock, Jonah Castell, Nadia Farouk, Kit Yardley, Len Dunmore
Others: Priya Nair (Treasurer), Sam Ashby (Harbourmaster), Edith Crabb (Resident)

18:00 Present: all except Banerjee, Farouk and Dunmore
18:00 Apologies: Dunmore
18:00 Item 1: Minutes and interests
18:00 Chair: Welcomes the public, and hopes to be done by nine.
18:03 Whitlock: October’s minutes have her saying “rubbish”. She said “refuse”.
18:05 Hale stands aside for item 3: her brother is bidding for the site
18:06 Pryce declares an interest in item 4: he rents a mooring
18:07 Vote: agreed

18:08 Item 2: Public questions
18:08 Crabb: Presents 412 signatures against selling the Ropewalk car park.
18:11 Banerjee arrives
18:14 Chair: Thanks Mrs Crabb. The petition will be taken with item 3.
18:16 Crabb: Asks why the pier clock has said ten past four since Easter.
18:19 Ashby: The part is coming from Leipzig. The clock is right twice a day.
18:22 Yardley: Asks that answers be put on the noticeboard.

18:25 Item 3: Sale of the Ropewalk car park
18:25 Nair: Presents the report. The best bid is £640,000, and the sea wall needs £500,000.
18:27 Hale leaves
18:36 Reyes moves: That the Ropewalk be sold, and the proceeds spent on the sea wall.
18:42 Lindqvist seconds
18:43 Shaw: Market traders park there. Without them there is no Saturday market.
18:47 Farouk arrives: the 17:52 was cancelled
18:49 Castell: Without a sea wall there is no Saturday market either.
18:53 Whitlock: The Ropewalk was given to the town in 1911, “for ever”.
18:59 Banerjee amends: Add “provided that a third of the homes are let at social rents”.
19:04 Farouk seconds
19:05 Reyes: Fears that the bidders will walk away.
19:08 Farouk: Forty families are on the waiting list. Let them walk.
19:12 Yardley amends: Replace “a third” with “a quarter”.
19:15 Castell seconds
19:16 Banerjee: A quarter of eighteen homes is four and a half.
19:19 Pryce: Asks who would live in the half.
19:20 Lindqvist: A quarter might be had. A third will not.
19:24 Vote: 4 for, 6 against
19:26 Shaw: Asks what the condition would take off the price.
19:29 Nair: Can’t say without the valuation, which is at the office.
19:31 Chair: Stands the item down while the valuation is fetched.

19:33 Item 4: Harbour dues
19:33 Hale returns
19:33 Ashby: Dues have been frozen for six years, and the channel is silting up.
19:41 Castell moves: That harbour dues rise by 8% from April.
19:45 Hale seconds
19:46 Pryce: Eight per cent will send the last three crab boats to Wexcombe.
19:52 Hale: The yachts can afford it.
19:55 Shaw amends: Add “except for working boats under ten metres”.
19:58 Whitlock seconds
19:59 Ashby: That would cost about £2,100 a year.
20:02 Vote: 9 for, 1 against, 1 abstaining
20:04 Castell: Sums up, and accepts the change with good grace.
20:07 Vote: 10 for, 1 abstaining
20:09 Recess: tea
20:14 Hale leaves

20:24 Item 3 resumed
20:24 Nair: With a third at social rents, the site is worth £520,000.
20:31 Reyes: That leaves £20,000 over, and sea walls do not come in under budget.
20:36 Farouk: The county will match anything that’s spent on flood defence.
20:40 Banerjee: Sums up for the amendment.
20:44 Recorded vote: for Okafor, Shaw, Banerjee, Whitlock, Farouk and Yardley; against Reyes, Lindqvist, Pryce and Castell
20:46 Whitlock: Reads out the deed of 1911, in full.
20:53 Note: Shouting in the gallery. The Chair warns that she will clear it.
20:55 Recess: to clear the gallery
21:03 Resume
21:03 Shaw: Still can’t vote to sell, but it’s a better motion than it was.
21:06 Hale returns: to fetch her coat, and stays
21:07 Reyes: Sums up. Nobody likes it, and the tide won’t wait until they do.
21:12 Vote: 6 for, 4 against, 1 abstaining

21:15 Item 5: Library opening hours
21:15 Lindqvist moves: That the library open on Sundays, for a trial of six months.
21:21 Yardley seconds
21:22 Nair: It would cost £7,800, for which there is no budget.
21:26 Hale: Children have nowhere else that’s warm and quiet.
21:30 Pryce amends: Add “and close on Mondays”.
21:33 Reyes seconds
21:34 Whitlock: Monday is the knitting circle. He may tell them himself.
21:37 Withdrawn
21:38 Farouk: Volunteers could cover half of the hours.
21:42 Castell: Volunteers were going to cover the lido, too.
21:45 Castell leaves: night shift
21:46 Lindqvist: Sums up.
21:49 Vote: 5 for, 5 against, casting vote for

21:52 Item 6: Grant to the rowing club
21:52 Reyes and Yardley stand aside: trustees of the club
21:53 Reyes and Yardley leave
21:53 Nair: The club asks for £12,000 toward a new boathouse roof.
21:58 Shaw moves: That the rowing club be granted £12,000.
22:02 Hale seconds
22:03 Banerjee: Asks whether the club is open to all. The fee is £300.
22:07 Pryce leaves: to move his van before the tide
22:08 Whitlock: Recalls the regatta of 1974.
22:14 Chair: Is told that there’s no quorum, and sends after Councillor Pryce.
22:16 Recess: for want of a quorum
22:24 Pryce returns: wet to the knee
22:25 Resume
22:25 Banerjee amends: Add “if it offers twenty free places to the school”.
22:29 Lindqvist seconds
22:30 Shaw: The club would be glad to.
22:32 Vote: 8 for
22:34 Vote: 7 for, 1 against

22:36 Item 7: Budget for 2027
22:36 Reyes and Yardley return
22:36 Nair: Presents the draft. After tonight it is £19,800 short.
22:49 Reyes moves: That the budget be adopted, with the precept up by 3.9%.
22:55 Hale seconds
22:56 Shaw: That’s £4.12 a year on a band D house.
22:59 Pryce amends: Take the shortfall from reserves, and freeze the precept.
23:04 Whitlock seconds
23:05 Nair: Reserves would fall below three months’ spending. Advises against.
23:09 Lindqvist: Reserves are for a rainy day, and this is only drizzle.
23:12 Farouk leaves: last train
23:13 Yardley: Asks what the Christmas lights cost, and wishes that he hadn’t.
23:17 Recorded vote: for Shaw, Pryce and Whitlock; against Okafor, Reyes, Hale, Banerjee, Lindqvist and Yardley
23:19 Banerjee: Wants the youth service protected next year.
23:23 Chair: Thanks the Treasurer for her work.
23:26 Reyes: Sums up.
23:30 Recorded vote: for Okafor, Reyes, Hale, Shaw, Banerjee, Lindqvist and Yardley; against Pryce and Whitlock

23:32 Item 8: Gulls
23:32 Hale leaves
23:33 Yardley moves: That a falconer be hired for the summer.
23:38 Pryce seconds
23:39 Ashby: Wexcombe hired a falcon. The gulls took its lunch.
23:43 Whitlock: The gulls were here first.
23:47 Lindqvist leaves
23:48 Shaw: Bins with lids would be cheaper.
23:51 Yardley: Sums up, with photographs.
23:55 Vote: 4 for, 3 against

23:57 Item 9: Next meeting
23:57 Chair: The council next meets on 10 December, and should be done by nine.
23:58 Lindqvist returns
00:00 Close
