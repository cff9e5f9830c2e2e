# Notes

## Rules that always hold
1. A circle is suggested to me only if everyone, my household included, would fit in every hosting home, mine included. Nobody is admitted unless that's still true at that moment.
2. Admitting a household never changes the next three hosts, or their dates. On a gathering's day, that means its host and the three after it. Leaving the newcomer's turns aside, the other hosts come in the same sequence as before.
3. If the circle hasn't changed and no gathering's day has come meanwhile, a newcomer gets the first turn that the leader was shown.
4. Once a gathering has begun, nobody else's turn is used up by it. No later leaving, removal, excusal or new order changes its host.
5. A household is in at most one circle, or else waits for at most one. A circle's leader and hosts are among its members, and it always has a host.
6. Only my own circle's members can see my address and phone number. The parish office can't, and nor can a leader whom I've only asked.
7. A request shows my email address only to the leader whom I'm asking, while I'm waiting. No mail gives away a saved address or phone number, or another person's email address.
8. Only a circle's leader admits a household. One that has an account is admitted only if it's waiting, so a leader can't add me again after I've left unless I ask again.
9. Only the leader changes a circle's details, dates and hosting order. A member may leave, and the office may name another leader or close the circle.
10. Only I can change my household, or turn my reminders off or on. A household that has no account is kept by its circle's leader.
11. Only I can make or withdraw my request, and only that circle's leader can answer it, once. It's only deleted when the circle closes, and a decline stands for 30 days.
12. A decline, or a closing that ends a waiting request, leaves its household a notice, which stays at least until they next ask a circle.
13. Only an admin sets a role. An invitation that other staff send again keeps the role that it had.
14. Nobody is welcomed or made leader while their account is disabled, and no circle is suggested, or can be asked, while its leader's is.
15. A reminder or correction goes only to someone who is in that circle, and isn't disabled, when it's sent.
16. While mail works and my reminders are on, the date, time and host that they last gave me for a coming gathering are right, or a correction reaches me within 15 minutes. Nobody is told that a gathering is off unless its leader canceled or moved it.
17. The office stays warned of mail that was given up until another mail has gone.

## Other rules
| Who | Sees | Does |
|-|-|-|
| A visitor | The parish's name | Creates an account, signs in |
| A newcomer | Each circle's description, leader, size and dates, and their own likely first turn and answers | Describes their household, asks to join, withdraws |
| A member | Their circle's households, addresses, phones and hosts | Changes their household, leaves |
| A circle's leader | Also who is asking: name, email address, neighborhood, size, room and note. Which members' accounts are disabled | Welcomes, and chooses whom the newcomer follows, declines, sets dates and order, lists, excuses and removes households, hands over, closes |
| The office (staff and admins) | Every circle's figures and who could lead it, which need a leader, who is still looking, whether mail is failing, and the accounts | Names the parish and its time zone, names a leader, closes a circle, invites people. Admins give roles |

### Households and circles
- A home has to hold everyone in the circle apart from its own household. The app takes each size on trust, and an address may stay blank.
- A household may grow, or move to a smaller home. The circle is then told which hosting homes are too small, and takes nobody new until that's settled.
- A newcomer always joins as a host. The leader can excuse a household, whose people still count, but whose home doesn't. The last host can't be excused. If they leave or are removed, the leader hosts, even one who was excused.
- A leader can list a household that has no account, which is an admission like any other. If they later get an account, the leader removes the listing, welcomes their request, and puts them back in their place in the order.
- Starting a circle takes the leader role or a higher one, or else a stranger could start one to collect addresses. Taking one over only takes an account, and a leader has to hand over before leaving.
- Leaving, closing, listing a household and changing dates are refused if the page was showing a circle that the person is no longer in.

### Requests
- Suggestions in my own neighborhood come first, and then those where I'd host soonest.
- A leader sees requests by the day that they were made, and one day's aren't in the order that they came. One who stops taking requests can still answer those that are waiting.
- Every request, however old, shows its account's email address to whoever leads at the time. A newcomer is told so before they ask, and while they wait.
- A household that was declined can ask any other circle at once. While it has no circle, it sees the decline and its reply for 30 days, even if it asks elsewhere or that circle closes, and then until its next request. A closing's notice names the circle, and goes at the next request.
- Data from before there were notices gets one for each decline, but none for a closing, which left no record.

### Turns
- Hosts follow the order, and not the dates. If a date is canceled or a host leaves, the later turns move along in the same order. With no dates, the order stands still, and a turn beyond the last date is shown as a month, counting one gathering a month.
- A household that's listed or hosts again goes at the end, and so does a newcomer unless the leader chooses otherwise. That's after every present host has had a turn, and it's the turn that suggestions and a waiting newcomer's screen give. In a small circle the next three include repeats, so a circle of two goes A, B, A first.
- The leader can instead have a newcomer follow any host, even one with no account or a disabled one, and the request shows the first turn that this gives. They then host right after each of that host's turns, but never within the next three, and the request says so if they have to wait a round. With Almaz to Eleni in order, choosing Almaz gives Almaz, Bekele, Chaltu, Dawit, Eleni, Almaz, Hana.
- That choice only places the newcomer once. Either of the two can leave, and a later newcomer or a saved order can part them. If a follower goes while waiting a round, the turn at the end is what it would have been without them.
- A welcome is refused, and the request keeps waiting, if the chosen household is no longer a host. The choice stays on the screen with a warning until the leader makes another. Going to another tab puts any choice back to the end, and a reload can too, with no warning.
- A welcome at the end is refused if the day's gathering has begun since the leader was shown the turn, and has moved it. They can press again once they've seen the new one.
- The ring, and the order that the leader drags, list the hosts by their next turns, so saving the order drops any repeats. A dragged order stays on the screen until it's saved or undone, even if the circle changes, and a new host goes at its end.
- While someone would host twice before another has hosted once, every tab of the leader's screen says so, and that nothing needs doing. The Order tab names each host who comes after a repeat, with their turn and whom they follow, both as things stand and if the order on the screen is saved.

### Dates, and a gathering that has begun
- A date can be from today, until the circle's starting time, to three years ahead.
- A gathering has begun from its starting time in the parish's time zone, which is UTC until the office sets it. It then can't be canceled, moved or added again, and turns count from the next one. Members still see it until midnight on its date, as long as its host is a member.
- A later starting time doesn't bring it back. A zone where it hasn't begun yet does, unless the circle has been changed since. It then stays begun, even if the new zone makes it tomorrow's, and nobody is mailed.
- An earlier starting time that has already come begins today's gathering. So just that save asks first, going by when it reaches the server, and says that it can't be undone and that nobody will be mailed. If the leader backs out, nothing is saved, and what they typed stays.

### Disabled accounts
Enabling an account undoes all of this, but brings only the reminders and corrections that are due then.
- A disabled account gets no mail about circles. Its request isn't shown, counted or open to an answer, and the office doesn't list its household as looking.
- A disabled member keeps their place and their turns, and can be removed. The leader's list marks them, and other members aren't told.
- While a leader is disabled, anyone who is waiting is told that the circle can't answer just now, and can withdraw. The office sees that the circle needs a leader.

### Mail
- Each mail goes to one person, within 15 minutes of being due, and names the circle and links to the app. A gathering's date is in both calendars, and times are the parish's.
- A request mails the leader the household's name, neighborhood and size, but not its note. If that circle was already mailed about that household on the day that it asks, no other mail goes.
- A welcome gives the likely first turn, and a decline gives the reply as it was typed and the day to ask again. A new leader is told how many requests are waiting. A household that's removed is told, and one that leaves isn't. A closing is mailed to the members and those waiting, apart from whoever closed it.
- Only reminders and corrections can be turned off, under Your account. Turning them on again brings those that are due then.
- The host's reminder is due from 09:00 on the 21st day before, with the date, time and number of guests. Every member's is due from 09:00 on the third day before, with the date, time and host. Each is sent once, and stays due until the gathering begins. Someone who is told that they no longer host, and then gets that gathering back, is reminded as a new host.
- When a coming gathering's host or starting time changes, or its date is canceled, moved or put back, a correction goes to each member who was mailed about it, even one who has left and come back. A change in guests or in a name sends nothing, and nor does one that's undone before its mail goes.
- A correction for a date that's off also gives the circle's first gathering that hasn't begun, and stays due until that date ends. Any other is due until the gathering begins.
- A person's reminders and corrections that are due together go in one mail. They're looked for every five minutes, and at once after a change that leaves a gathering about to begin. So canceling, moving or delaying that gathering waits for the five-minute look.
- If the host has no account, or a disabled one, their reminder and its corrections go to whoever leads at the time, to pass on, unless that leader has reminders off. A reminder that has gone isn't sent again to a new leader, or to the host once they're enabled, though that host gets its corrections.
- Mail that fails is tried again at least every ten minutes, for three days, and a reminder or correction for as long as it's due. It's written afresh for each try, and dropped if it's no longer true. A request's goes to whoever leads by then, unless the leader that it was for has been disabled.
- A restart, or a relay that doesn't confirm, may repeat a mail that was just being sent. That mail may have arrived, so its reader is corrected too. But if it was a reminder to pass on, the correction may not ask the leader to tell that host.
- The office's overview warns while any of this mail has been failing for over an hour, even to one address, or has been given up since the last one went. Codes to join and links to choose a password aren't counted.
- A reminder or correction is given up if it's still failing when its time runs out, even after less than an hour, but not if it's no longer needed by then. Its next try decides which, within ten minutes, and counts it if both have happened.
