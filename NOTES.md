# Notes

## Open questions
- Should a request that was made before leaders saw email addresses show its own? Its asker wasn't told beforehand. Today it does, since a leader needs it as much for those, and the asker's screen says so, next to where they can withdraw.

## Rules that always hold
1. A circle is suggested to me only if everyone, my household included, would fit in every hosting home, mine included.
2. Nobody is admitted unless that is still true at the moment when they're admitted.
3. Admitting a household never changes the next three hosts, or their dates. On a gathering's day, that means its host and the three after it.
4. Only my own circle's members can see my address and phone number. The parish office can't, and nor can a leader whom I've only asked.
5. Only a circle's leader admits a household, and a household that has an account is admitted only if it asked.
6. Only the leader changes a circle's details, dates and hosting order. A member may leave, and the office may name another leader or close the circle.
7. Only I can change my household. One that has no account is kept by its circle's leader.
8. A household is in at most one circle. A circle's leader and hosts are among its members, and it always has a host.
9. Only I can make or withdraw my request, and only that circle's leader can answer it, once. It's only deleted when the circle closes, and a decline stands for 30 days.
10. A household that's waiting for an answer is in no circle, so a leader can't add me again after I've left unless I ask again.
11. Only an admin sets a role. An invitation that other staff send again keeps the role that it had.
12. Once a gathering has begun, nobody else's turn is used up by it. No later leaving, removal, excusal or new order changes its host.
13. Nobody is welcomed or made leader while their account is disabled, and no circle is suggested, or can be asked, while its leader's is.
14. A decline, or a closing that ends a waiting request, leaves its household a notice, which stays at least until they next ask a circle.
15. No mail gives away a saved address or phone number, or another person's email address.
16. A reminder or correction goes only to someone who is in that circle, and isn't disabled, when it's sent.
17. While mail works and my reminders are on, the date, time and host that they last gave me for a coming gathering are right, or a correction reaches me within 15 minutes.
18. Only I can turn my reminders off or on.
19. Leaving a newcomer's turns aside, the other hosts come in the same sequence as before the welcome.
20. If the circle hasn't changed and no gathering's day has come meanwhile, a newcomer gets the first turn that the leader was shown.
21. Nobody is told that a gathering is off unless its leader canceled or moved it.
22. A request shows my email address only to the leader whom I'm asking, while I'm waiting.
23. The office stays warned of mail that was given up until another mail has gone.

Who may see and do what:

| Who | Sees | Does |
|-|-|-|
| A visitor | The parish's name | Creates an account, signs in |
| A newcomer | Each circle's description, leader, size and dates, and their own likely first turn and answers | Describes their household, asks to join, withdraws |
| A member | Their circle's households, addresses, phones and hosts | Changes their household, leaves |
| A circle's leader | Also who is asking: name, email address, neighborhood, size, room and note. Which members' accounts are disabled | Welcomes, and chooses whom the newcomer follows, declines, sets dates and order, lists, excuses and removes households, hands over, closes |
| The office (staff and admins) | Every circle's figures and who could lead it, which need a leader, who is still looking, whether mail is failing, and the accounts | Names the parish and its time zone, names a leader, closes a circle, invites people. Admins give roles |

## Other rules
- "Guests" doesn't count the people who live there. A home has to hold everyone in the circle apart from its own household.
- A household may grow, or move to a smaller home. The circle is then told which homes are too small, and takes nobody new until that's settled. The app takes each size on trust.
- A host's address may stay blank.
- A household has one circle, and one waiting request, at a time.
- Only the parish office, or someone whom an admin has made a leader, may start a circle. Otherwise a stranger could start one to collect newcomers' addresses.
- A newcomer always joins as a host. The leader can excuse a household, whose people still count, but whose home doesn't. So an elder whose home is too small can only be listed, and can't join with an account.
- In a circle of one or two households, the next three hosts include repeats, so a circle of two goes A, B, A before its newcomer. The leader can drop the repeats by saving the hosting order.
- A newcomer goes at the end, unless the leader chooses a host for them to follow. At the end, their first turn comes after every present host has had one. Suggestions and a waiting newcomer's screen give that turn, and a household that's listed or hosts again always goes there.
- The leader can choose any of the circle's hosts, even one with no account or a disabled one, but not an excused household. The request shows the first turn that the choice would give.
- The newcomer then hosts right after each of that host's turns, even before some present hosts have had one, but never within the next three gatherings. One who would be among those follows their host from a later round, and the request shows that turn and says why. With Almaz to Eleni in order, choosing Almaz gives Almaz, Bekele, Chaltu, Dawit, Eleni, Almaz, Hana.
- A welcome at the end is refused if the day's gathering has begun since the leader was shown the turn, and has moved it. They can press again once they've seen the new one.
- If the chosen household isn't one of the circle's hosts at the welcome, it's refused and the request keeps waiting. The choice stays on the leader's screen, with a warning, until they make another. A choice that isn't used yet starts over if they go to another tab.
- The choice only places the newcomer once. Either of the two can leave, and a later newcomer can be put between them.
- The order that the leader drags lists hosts by their next turns. So saving it while a newcomer is waiting a round to follow their host parts the two, unless the leader drags them together.
- When a newcomer who was waiting a round goes, the next one's turn at the end is what it would have been without them.
- A turn that's beyond the entered dates is shown as a month, counting one gathering a month.
- Suggestions in my own neighborhood come first, and then those where I'd host soonest.
- A gathering counts as held from its starting time in the parish's time zone, which is UTC until the office sets it. From then on, turns, first turns and the order that the leader drags begin with the next gathering. With no dates entered, the order stands still.
- Members still see a held gathering until the parish's midnight on its date, as long as its host is a member.
- A welcome on a gathering's day keeps the three hosts after that gathering, even before it begins. So in a circle of up to three hosts, the newcomer waits one turn longer.
- A later starting time doesn't bring back a gathering that has begun, and an earlier one that has already come begins today's. Setting a zone where it hasn't begun yet does bring it back, unless the circle has been changed since. It then stays begun, even if the new zone makes it tomorrow's, and nobody is mailed.
- A save of the details that would begin today's gathering asks first, and says that it can't be undone and that nobody will be mailed about today's. That goes by when it reaches the server. If the leader backs out, none of it is saved, and what they typed stays. No other change of details asks.
- The ring numbers each host by the coming gathering that they next host. While someone would host twice before another has hosted once, every tab of the leader's screen says so and that nothing needs doing, and leads to the order.
- The Order tab then names each host whose next turn comes after a repeat. It gives that turn and whom they follow, as things stand and if the order on the screen is saved. One who would be first is said to host first.
- Hosts follow the order, and not the dates. If a date is canceled or a host leaves, the later turns move along in the same order.
- A hosting order that the leader has dragged stays on their screen until they save or undo it, even if the circle changes meanwhile. A new host goes at its end.
- A date can be from today, until the circle's starting time, to three years ahead. One that has begun can't be canceled, moved or added again.
- A household that was declined can ask the same circle again after 30 days, and any other at once.
- A request shows the email address of the account that made it, to whoever leads at the time. A newcomer is told so before they ask, and while they wait.
- A leader sees requests by the day that they were made. One day's aren't in the order that they came.
- A leader can stop taking requests, and can still answer those that are waiting.
- While an account is disabled, its request isn't shown to the leader, counted or open to an answer, and the office doesn't list its household as looking. Enabling it undoes this and the next two lines.
- While a leader's account is disabled, anyone who is waiting is told that the circle can't answer just now, and can withdraw. The office sees that the circle needs a leader.
- A disabled member keeps their place and their turns. The leader's list marks them, other members aren't told, and the leader can remove them.
- A leader has to hand the circle over, to a member who has an account, before leaving it. The leader role is only needed to start a circle.
- Leaving, closing, listing a household and changing dates are refused if the page was showing a circle that the person is no longer in.
- A circle's last host can't be excused. If they leave or are removed, the leader hosts, even one who was excused. The circle is told if that home is too small.
- A leader can list a household that has no account. Rules 2 and 3 apply to that too. If they later get an account, the leader removes the listing, welcomes their request, and puts them back in their place in the order.
- A household that has no circle sees a decline and its reply for 30 days, even if it asks elsewhere or that circle closes. After that, it goes at the next request to any circle. One made during the 30 days doesn't count.
- A household whose waiting request ended with its circle is told so, by the circle's name, until it next asks one.
- Declines from before there were notices are shown in the same way. A request that ended with its circle back then left no record, so there's no notice of it.

## Mail
- Each mail goes to one person, within 15 minutes of being due, and names the circle and links to the app. A gathering's date is in both calendars, and times are the parish's.
- A request mails the leader the household's name, neighborhood and size, but not its note. If that circle was already mailed about that household on the day that it asks, by the parish's clock, no other mail goes.
- A new leader is told how many requests are waiting. A welcome gives the likely first turn. A decline gives the reply, just as the leader typed it, and the day to ask again.
- A household that's removed is told, and one that leaves isn't. A closing is mailed to the members and those waiting, apart from whoever closed it.
- None of those is mailed for what happened before there was mail, and they can't be turned off.
- The host's reminder is due from 09:00 on the 21st day before, with the date, time and number of guests. Every member's is due from 09:00 on the third day before, with the date, time and host. Each is sent once, and stays due until the gathering begins.
- Someone who is told that they no longer host, and then gets the same gathering back, is reminded as a new host.
- If the host has no account, or a disabled one, their reminder and its corrections go to whoever leads at the time, to pass on. A reminder that has gone isn't sent again to a new leader, or to the host once they're enabled, though that host gets its corrections. A leader who has turned reminders off isn't asked to pass any on.
- When a coming gathering's host or starting time changes, or its date is canceled, moved or put back, a correction goes to each member who was mailed about it by a reminder or a correction. One who left and has come back counts. A change in guests or in a name sends nothing, and nor does one that's undone before its mail goes.
- A correction for a date that's off also gives the circle's next gathering, which is its first that hasn't begun. It stays due until that date ends. Any other ends when the gathering begins, so none is sent for a starting time that's moved to one that has already come.
- A person's reminders and corrections that are due together go in one mail. They're looked for every five minutes, and at once after a change to a circle whose gathering is about to begin.
- Reminders and corrections are on until their owner turns them off, under Your account. Turning them on again brings those that are due then.
- A disabled account gets none of this mail. Once it's enabled, it gets only the reminders and corrections that are due then.
- Mail that fails is tried again at least every ten minutes, for three days, and a reminder or correction for as long as it's due. It's written afresh for each try, and dropped if it's no longer true. A request's goes to whoever leads by then, unless the leader that it was for has been disabled.
- A restart, or a relay that doesn't confirm, may repeat a mail that was just being sent. Such a mail counts as one that may have arrived, so it's corrected too.
- The office's overview warns while any of this mail has been failing for over an hour, even to one address. If one is given up, the warning stays until another has gone, however long that takes. Codes to join and links to choose a password aren't counted.
- A reminder or correction that's still failing when its time runs out counts as given up, even if it had failed for less than an hour. One that's no longer needed by then doesn't. Its next try decides which, within ten minutes, and counts it if both have happened.
