# Reviews

## 9 January 2027, at e11b4a3
I read the server and the page, and then tried:
- In scenes: following a host and then saving the order, a page that's behind or has lost its server, reloads, changes just before a gathering, a new starting time or time zone on its day, a relay that's down or doesn't confirm, odd characters in names, and three years of feast days.
- On the built server, with Chromium and a real relay: double clicks, reloads, a slow connection, a phone's width, Amharic names, a kill and restart, and a circle of 196 households with 1,096 dates.

I found no wrong fit, no admission that moves the next three hosts, and no address that leaks. The four bugs below are all narrow.

### Bugs, worst first
Unless it says otherwise, the circle meets at 16:00 on the 2nd of each month from April 2027. Almaz, Bekele and Chaltu host in that order, and Chaltu leads.

**1. Setting the time zone can tell everyone that today's gathering is off.**
- Input: The parish is in Los Angeles, and its zone is still UTC. The circle meets at 18:00, Almaz hosts on 2 March, and all three have had their reminder. At 17:15 that day, which is 00:15 UTC on 3 March, the leader adds a date in September. The office then sets the zone to America/Los_Angeles, as its screen asks it to.
- Right answer: No mail, and members still see today's gathering at Almaz's. Nobody canceled or moved it. NOTES.md says that it stays begun if the circle has been changed since, and that members see a held gathering until midnight. Without the leader's change, it's shown as Almaz's and nobody is mailed.
- What it did: All three were mailed "Today's gathering is off", 45 minutes before it was to start. It was gone from their screens, and Almaz's turn was used up. When the leader added 2 March again, everyone was mailed that Bekele hosts it.

**2. A host who has no account can be left expecting guests.**
- Input: Chaltu lists Tsehay, and puts her first. At 09:00 on 12 March the relay takes Chaltu's mail, "Please pass this on to Tsehay, who should expect 9 guests", but drops the connection before it confirms. Half a minute later Chaltu saves the order with Almaz first, and the relay works again.
- Right answer: Chaltu's correction says "Please pass this on to Tsehay, who was to host", as it does if the relay confirmed. NOTES.md says that a mail that may have arrived is corrected too, and that such a host's corrections go to the leader to pass on.
- What it did: The correction was "Almaz hosts. It starts at 16:00. If an earlier email said something else, go by this one." It didn't mention Tsehay, and nothing more came in the next 24 hours.

**3. A reload drops the leader's choice of a host, and its warning.**
- Input: Dawit and Eleni host too, and Hana is waiting. Chaltu chooses "After Dawit", Dawit leaves, and the request warns that he's no longer a host. She reloads the page.
- Right answer: The choice and the warning are still there. NOTES.md says that they stay until she makes another choice, and only names going to another tab as starting over. The ticket says that the newcomer isn't put at the end instead.
- What it did: The request was back at "At the end" with no notice, and Welcome put Hana there. The turn on the screen was the one that she got.
- A choice whose host is still there is lost at a reload too, if it wasn't the first one that she tried ("After Chaltu" and then "After Dawit"), or if she has welcomed someone else since. Comparing first turns means trying several, so that's the usual case. I saw the first of those on the built server too.

**4. Calling off a gathering that's about to begin isn't mailed at once.**
- Input: Everyone has had their reminder. At 15:56 on 2 April Chaltu cancels that day's gathering, moves it to 9 April, or changes its starting time to 18:00.
- Right answer: The correction goes at once, as it does if she excuses the host then. NOTES.md says that corrections are looked for "at once after a change to a circle whose gathering is about to begin".
- What it did: Nobody had been mailed three minutes later. The mail came with the next five-minute look, so rule 17's 15 minutes were kept.

### For the owner to decide
NOTES.md allows each of these. I tried them, and they could hurt someone.
- **A slip in the starting time can't be undone on a gathering's day.** At 11:00 on 2 April Chaltu means to change 16:00 to 18:00, saves 06:00, and corrects it straight away. Nothing warns her. The gathering now "has begun" and can't be canceled, and nobody is mailed the new time, so their reminders still say 16:00. Should such a save ask first, or be mailed?
- **The notice about repeats leads the leader to undo her own choice.** Dawit and Eleni host too. Once Hana is welcomed after Almaz, the next host, every tab suggests saving the order. Saving it untouched puts Hana after Eleni, and moves her first turn from the 2 October in her welcome mail to 2 September. The notice doesn't say that it parts the two, and Hana isn't mailed until her reminder.
- **A host isn't told that more guests are coming.** Almaz is mailed "Expect 7 guests", and a household of nine is then welcomed. Her last reminder has no number, so only the app says 16. The same goes for a home that has become too small, which her reminder doesn't mention.
- **A welcome from a page that's behind can give another turn, with no warning.** In that circle of five, Chaltu was shown 2 August for "After Dawit". Almaz and Bekele left while her page was offline, and her welcome gave 2 September. Rule 20 only covers a circle that hasn't changed.
- **A leader who turns reminders off stops corrections that she already owes.** Chaltu is asked to tell Tsehay that she hosts, turns reminders off, and cancels that date. Nobody is asked to tell Tsehay.
- **The office isn't warned when nobody can join.** With the relay down, a newcomer's request for a code is accepted and no code comes. Three hours later the office's count of failing mail is still 0.
- **An excused household that's listed can't come back with an account.** If its home is too small for the circle, it can't ask once its listing is removed. The leader can only list it again.

## 9 January 2027, at 3bd3205
This looked where the review above didn't, and its findings aren't repeated. I read the server and the page, and then tried:
- In scenes: the office's and the accounts' screens, invitations, reminders that never go, pass-ons round a disabled host or leader, a listed household that gets an account, typing that's interrupted, two tabs that edit one circle, a listing whose reply is lost, a page left open for days, and a browser in another language and time zone.
- On the built server: data from three earlier builds, a journal cut short, a second server on the same data, missing settings, a new ADMIN_EMAIL, unusual email addresses, huge arguments, and a withdrawal that races with a welcome.
- In Chromium: Back after signing out, a session that ends with an address on the screen, and double clicks on roles and dates.

I found no lost data, no wrong fit or turn, and no address that leaks. `stet release` passed. Its `--verify` and `stet deploy docker` need tools that weren't installed, so I didn't try those, or a backup.

### Bugs, worst first
Unless it says otherwise, the circle is in New York, and meets at 16:00 on the 2nd of each month from April 2027. Almaz, Bekele and Chaltu host in that order, and Chaltu leads.

**1. The office's warning goes away while mail is still down, once the reminders have been missed.**
- Input: The relay goes down on 29 March, and stays down. All three reminders for 2 April fail from 09:00 on 30 March. The office opens Parish at 15:20 on 2 April, and again at 16:15.
- Right answer: It's warned both times. Three mails were never sent, and none has gone since. NOTES.md says that if a mail is given up, the warning stays until another has gone, as it does for a removal's.
- What it did: At 15:20 it said "3 emails haven't gone". At 16:15 there was no warning, and the count was still 0 on 10 April. So an office that looks after the gathering, when people say that they got no reminder, sees nothing wrong.

**2. The ring shows some hosts by their title alone.**
- Input: Chaltu lists አቶ በቀለ ገብሬ, አቶ ዳዊት, ወ/ሮ ጸሐይ, ወ/ሮ አልማዝ, Mr. Tesfaye, Mr. Girma, Woizero Aster and Dr Selam as hosts, and opens Mahber.
- Right answer: Each seat says who hosts. አቶ and ወ/ሮ are Ato and W/ro, which the ring skips when they're in Latin letters.
- What it did: The eight seats read አቶ, አቶ, ወ/ሮ, ወ/ሮ, Mr., Mr., Woizero and Dr. The lists below the ring have the whole names.

### For the owner to decide
NOTES.md allows each of these. I tried them, and they could hurt someone.
- **A leader can't tell who is really asking.** A stranger joined as Mallory, and described a household just like Hana's. Chaltu got two requests that read the same, and a welcome gives every member's address. The office can't help, since nothing on its screens ties a household to its account. Should a request show the account's email address?
- **One click makes anyone an admin.** "Make admin" is next to "Disable" on each row of People, and doesn't ask first. Hana, a newcomer, was made one, and then disabled the only other admin. If that happens, the parish needs whoever runs the server to get back in.
- **A host who has no account isn't told of a closing.** On 30 March Chaltu is asked to tell Tsehay to expect 9 guests, and the office then closes the circle. Chaltu's mail doesn't mention Tsehay, whose phone number has been deleted with the circle.
- **Nobody is asked to tell such a host while the leader is disabled.** The members were mailed that Tsehay hosts on 2 April, but no mail asked anyone to tell her. The office only sees that the circle needs a leader.
- **A mail's "next gathering" isn't corrected when an earlier one is added.** On 30 March Chaltu cancels 2 April, and everyone is told that the next gathering is 2 May. She then adds 16 April. Bekele's correction says that 2 May is now his, and doesn't mention 16 April, whose reminder isn't due until the 13th.
- **Giving a listed host her account sends confusing mail.** Tsehay hosts on 2 April, and everyone has been reminded. Chaltu removes the listing, welcomes her and puts her back first, as NOTES.md says to, all within a minute. The other three are mailed "This gathering is now Tsehay's". Tsehay is told that her first turn is 2 July, and then that she hosts on 2 April.
- **One distant date keeps "Add a year of dates" from filling the months before it.** In a new circle on 1 March, it offers 21 March 2027 to 20 February 2028. Once the leader has added the yearly feast on 22 November, it starts at 26 December, and she has to cancel that date or enter the nine that it skips by hand.
- **An admin who sends an invitation again can take its role away.** The form starts at "member", so typing the same name and address again lowered an invited admin to a member, with no notice. Rule 11 only covers other staff.
