# A Place in a Mahber

A web app for an Ethiopian Orthodox parish. It shows a newcomer the fellowship circles that they'd fit into, and when they'd likely first host. They ask to join, and the circle's leader welcomes or declines them, and can choose a host for them to follow. Members see each gathering's host and address, with its date in both calendars. It emails people about requests, answers and their turns to host. NOTES.md has the rules.

Each request shows its leader the email address of the account that made it. The app checks a person's email address, and nothing else about who they are. A welcome gives away every member's address, so a leader should be sure whose email address it is first.

The feast days, in share/ethiopian.stet, haven't been checked against a church calendar.

    ADMIN_EMAIL=you@example.com ADMIN_PASSWORD=… stet run --watch    # serves http://127.0.0.1:8081
    stet test
    stet prove

That needs Node 22.15 or later, and some tests need Chromium. Anyone can create an account with a mailed code, and `stet run` prints the mail. Sign in as the admin, set the time zone under Parish, and make someone a leader under Accounts and roles. They can then start a circle. Admins can demote or disable each other.

The server is in src/, and the page in site/. Start reading at src/brief.stet, which states the main rules, and then src/fit.stet, src/rotation.stet, src/rules.stet and src/access.stet. Mail starts at src/letters.stet, for requests and answers, and src/digest.stet, for reminders and corrections.

## What's proved, and what's tested
The proofs are about the server. What the page shows or sends back, and what a mail says, are only tested.

Proved of what the server answers and does:
- **Suggestions.** A household with no circle is offered exactly the open circles where everyone would fit in every hosting home, its own included. A circle is left out if it declined them in the last 30 days, or if its leader is disabled. No other circle can be asked.
- **Admissions.** After a household is welcomed or listed, everyone fits, and the next three hosts and all the coming dates are as they were. On a gathering's day, that means its host and the three after it.
- **Welcomes.** A leader can welcome any waiting household that fits, isn't disabled, and hasn't changed since they saw it. There are two exceptions: the household that they chose for it to follow isn't a host, or the day's gathering has since begun and moved the turn that they were shown at the end.
- **First turns.** A newcomer at the end of the order first hosts after every present host has had a turn, and no turn before theirs changes. That's the turn that a suggestion shows at the time, with its date if that has been entered.
- **Following a host.** A leader is offered exactly the circle's hosts. A newcomer who is welcomed after one has each turn that comes right after that host's, apart from any among the next three, and no other. After any welcome, the other hosts come in the same sequence as before.
- **The turn that's shown.** A welcome gives the newcomer the first turn that the leader was sent, as long as the circle and the time zone haven't changed since, and no gathering's day has come.
- **Leaving.** When a host leaves, or is removed or excused, the dates stay and the other hosts' turns move up in the same order. One who leaves or is removed is no longer a member, and nobody else goes.
- **Other changes.** Changing a circle's dates, details or leader leaves its members and its hosting order as they were. A change of details begins no gathering, unless it's sent with the leader's agreement. Then a starting time that has already come begins today's, and so uses up its host's turn. That the page asks her first, and at no other save, is only tested. A new leader has an account.
- **Hosting again.** A leader can only let an excused household host again if its home holds everyone, and it goes at the end. That doesn't cover a leader who has to host because the last host has gone.
- **Disabled accounts.** The requests that are found for a circle are exactly those that are waiting and aren't a disabled account's. The office lists no disabled household as looking.
- **Notices.** A household is sent each decline or closing that's saved for it, and nobody else's.
- **The schedule.** A member is sent their own circle's coming dates, each with the host whose turn it is. One that has begun is still listed with its host until its date has passed, unless that household has gone. That the name and address beside a gathering are that host's is only tested.
- **Addresses.** An address or a phone number can only be read for its own household and the present members of its circle. Changing one makes no difference to the office's overview, or to what anyone outside the circle gets, even as a refusal, from the queries and the two edits that src/privacy.stet lists. The compiler checks that no other route reads one.
- **Email addresses.** The list of requests only goes to a circle's leader, and only has those that are waiting for that circle. Each has the email address of its own household's account. That no other route or mail gives one away is only tested.
- **Who is mailed.** A reminder or correction is only for a member of that circle who isn't disabled and has them on, which is checked again just before it goes. No other mail about a circle is written for a disabled account. A request's is only written for that circle's leader, while it's waiting. Each mail has one recipient, and the code that writes and sends it can't read a saved address or phone number.
- **Corrections.** The host and starting time that are worked out for a reminder or correction are right at that moment. A gathering that's coming or has begun is never called off. If what a member is on record as having been told of a coming date is wrong, a correction is due to them, unless they're disabled or have reminders off. Keeping that record, and sending the mail in time, are only tested.

Proved of every route that saves, including any that's added later, and checked on every save too:
- Nobody is admitted unless everyone fits, and the next three hosts and the dates stay the same.
- A change to a circle doesn't change the host of a gathering that has begun, or add a date whose starting time has come. That goes by the time zone at that save. The circle keeps that gathering and its host for two more days, so a new zone can't lose it. That no zone turns the date back further is only tested.
- A coming date only goes in a change that the circle's leader makes to its dates alone, or when the circle closes.
- Only a circle's leader admits a household. It has to be waiting for that circle, unless the leader is listing a new one.
- No disabled household is admitted, answered or made the leader of an existing circle, and no circle is asked while its leader is disabled.
- Only the people that NOTES.md names can change a household, a circle or the parish's settings, or turn someone's reminders off or on.
- Only a household makes or withdraws its request, and only that circle's leader answers it. It's settled once, is only deleted with its circle, and a decline stands for 30 days.
- A decline, or a closing that ends a waiting request, saves a notice for that household. It's kept until they next ask a circle, and a decline's for its 30 days too.
- The count of mail that was given up only falls in a change that records a mail as gone. Adding to it, and warning the office, are only tested.
- A circle's leader and hosts are among its members, each member's household exists, and a household is in at most one circle and waits for at most one.

It's also proved that no route leaves a household both waiting and in a circle. That isn't checked on each save, but a new build won't start on rows that break it. That only an admin sets a role is checked on each save, and isn't proved.

The proofs stop at these, which are only tested:
- The date and time in the parish's time zone. The claims take those from the same function as the code.
- How a saved hosting order is read as a host for each turn, which they also share. src/main.tests plays generated histories of a circle, and checks its turns by what people are sent.
- Signing in, and Stet's store. The proofs trust them to give the right user and rows.
- That the server's own list of disabled accounts, which the proofs go by, is complete. It's brought up to date at each start, and by the one route that the compiler lets disable or enable an account. Each edit of it is checked against the account.
- That other valid requests are accepted. A proof says nothing of a call that panics, or of how long one takes.
- That no other write gives an address away, and that no other query does by comparing one with a guess, which the compiler allows. Tests vary that of a member, an applicant, a household with no account and one that has left, and compare all that outsiders are sent.
- That a request clears the notices that are over, and that the declines from before there were notices get one.
- That a follower who comes, or comes and goes, makes a later newcomer at the end wait no longer than they must.
- The order of suggestions, the month shown for a turn beyond the last date, and the limits on dates.
- The other figures that are shown, such as a member's own next turn, their number of guests, the first turn on a waiting newcomer's screen, and what the Order tab says that saving would change.
- The rest of mail: which changes send it, when a reminder is due, what a leader is asked to pass on, that nobody else is corrected, its words and email addresses, its retries and the office's warning. src/digest.tests plays generated histories, and compares what each member's mail last said with what the app shows. src/mail_trouble.tests simulates crashes and outages.
- The Ethiopian calendar.

The office's overview matches every household that's looking against every circle, and runs again after each save while it's open. With 50 circles of 20 households and 500 looking, it took 0.14 s.

In a circle of 200 households and 1,095 dates, listing the hosts to follow and welcoming after one each took under 0.01 s.

Every five minutes the server looks through every member for reminders, and other saves wait for that. With 50 circles, one of them of 200 households and 1,097 dates, no save took over 0.05 s. Nor did one while that circle's 200 reminders went after an outage.

The generated access test tries every route, and prints three notes. It finds nothing private to look for in asking/waiting or notices/mine, so other tests check that outsiders can't tell who has asked, or read a decline's reply. And it finds no id that its disabled user could use beforehand, so another has a disabled leader and a removed one try the circle's ids.

## Stet's page parts
The page uses the look, data_table, sortable, dialog, menus, tabs, toasts, combobox, avatar and icons. A circle's gatherings and households are plain lists and not data tables, since their order is the hosting order and shouldn't be sorted. A newcomer's place is a plain select and not a combobox, since a circle has few hosts, and their order matters. The accounts screen keeps the starter's list.

## Putting it online
Stet's pages are experimental, and `stet doc KNOWN.pages` lists their known bugs.

For a hosting service, run `stet release --verify --target x86_64-linux-gnu` and then `stet deploy docker`, which adds a Dockerfile and out/backup. Ship everything in out/, and give it these settings. `stet doc DEPLOY BACKUPS` has the rest.
- HOST=0.0.0.0 serves other machines, and PORT is 8080 by default. HOSTS lists the names that people call it by, separated by commas, such as notes.example.com or a router's nas.lan or nas.fritz.box. The server refuses any other, apart from an address or a local name such as localhost.
- STET_BEHIND_PROXY=https says that a proxy in front of it handles TLS. With no proxy, as on a local network, set it to `none`. Passwords and cookies then travel unencrypted.
- DATA is the folder that it saves in, which has to be on a disk that lasts. After the first start, set DATA_THERE=1, so that it won't start empty if that disk is missing. Back it up with `out/backup --from FOLDER --to NEW_FOLDER`, and never with cp. Do that before an upgrade too, since an earlier build may refuse what a later one has saved.
- ADMIN_EMAIL and ADMIN_PASSWORD add an admin. Use an address that's yours, since its mail can reset the password. If no admin can sign in, a new address adds another.
- SMTP is the mail relay's HOST:PORT, and SMTP_LOGIN is user:password@HOST if it needs a login. MAIL_FROM is the sender's address, and SITE_URL is where a mail's links lead. If mail fails, the Parish screen says so after an hour, and the log says why.
