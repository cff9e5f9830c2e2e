# A Place in a Mahber

A mahber is a small fellowship of households in an Ethiopian Orthodox parish. Its members gather once a month, and take turns to host.

This web app helps a newcomer to find one. It shows them the circles that they'd fit into, and when they'd likely first host. They ask to join, and the circle's leader welcomes or declines them. Members then see each gathering's host and address, with its date in both calendars, and the app emails people about requests, answers and turns. NOTES.md has the rules.

## From an empty parish to a first turn
You need Stet, and Node 22.15 or later. Run this in a fresh checkout, and leave it running. It saves in the folder data/, and prints each email in place of sending it.

    ADMIN_EMAIL=admin@example.com ADMIN_PASSWORD=selam-selam-2027 stet run

1. Open http://127.0.0.1:8080, and sign in with that email address and password.
2. Describe a household called Almaz, in Takoma, with 2 people and room for 20 guests. Press **Find my circles**.
3. Press **Parish**, choose your time zone, and press **Save**.
4. Press **Start a circle**. Call it Mikael, choose the feast of Kidus Mikael, enter Takoma and a starting time of 16:00, and press **Start this circle**.
5. Press **Add dates**, and then **Add these dates**. The circle now has twelve gatherings.
6. Open the same address in a private window, and press **Create an account**. Enter hana@example.com, the name Hana and the same password, and press **Join**. Enter the code that the server has printed, and press **Join** again.
7. Describe a household called Hana, in Takoma, with 3 people and room for 12 guests, and press **Find my circles**. Mikael is suggested, with a first turn "After 3 gatherings as a guest", or 4 if it meets later today. Press **Ask to join**, and then **Send request**.
8. Back in the first window, press **Lead (1 waiting)**, and then **Welcome them**.

Hana's window now shows her circle. "Your next turn to host" is the date that she was shown, and she should prepare for 2 guests. The server prints her welcome, with the same date.

Here the admin leads the circle. In a real parish, an admin gives someone the leader role under **Accounts and roles**, and they start their own.

## Limits
- The app checks a person's email address, and nothing else about who they are. A welcome gives away every member's address, so a leader should be sure whose request it is.
- A reload can put a leader's choice of a host back to the end. A welcome from a page that's behind the circle's changes can give another turn than it showed.
- A host isn't emailed when more guests are coming, or when their home has become too small. A mail's "next gathering" isn't corrected if an earlier one is added, and calling one off at the last minute can take five minutes to be mailed.
- A host who has no account only hears through the leader. Nobody may be asked to tell them if the circle closes, the leader is disabled or has reminders off, or the relay didn't confirm their reminder.
- Giving a listed household its own account sends confusing mail. An excused one whose home is too small can't join with an account at all.
- The office isn't warned when the codes to join can't be sent.
- "Make admin" doesn't ask first, and any admin can demote or disable the rest. An admin who sends an invitation again has to choose its role again.
- "Add a year of dates" starts after the last date, so one distant date makes it skip the months before.
- The ring of hosts shows some by their title alone, such as አቶ, ወ/ሮ or Mr.
- The feast days, in share/ethiopian.stet, haven't been checked against a church calendar.
- The office's overview matches every household that's looking against every circle, after each save. With 50 circles of 20 households and 500 looking, that took 0.14 s.

## What's proved, and what's tested
`stet prove` proves these of the server, for every call that returns:
- **Fit.** A household with no circle is offered exactly the open circles where everyone would fit in every hosting home, its own included, apart from any that declined it in the last 30 days or whose leader is disabled. It can ask no other. Nobody is admitted unless everyone fits.
- **Admissions.** Only a circle's leader admits a household, which has to be waiting or newly listed. That never changes the next three hosts or the coming dates. On a gathering's day, "the next three" means its host and the three after it.
- **First turns.** A newcomer at the end first hosts after every present host. One who follows a host has just the turns right after that host's, apart from the next three. A welcome gives the turn that the leader was sent, unless the circle or the time zone has changed or a gathering's day has come.
- **The schedule.** A member is sent their own circle's coming dates, each with the host whose turn it is. When a host is welcomed, excused or removed, or leaves, the others keep their sequence. No change to a circle changes the host of a gathering that has begun by that save's time zone, and a coming date only goes if the leader changes the dates or the circle closes.
- **Privacy.** An address or a phone number can only be read for its own household and its circle's present members. It makes no difference to the office's overview, or to what an outsider gets from the calls that src/privacy.stet lists. The list of requests, with their email addresses, only goes to that circle's leader.
- **Who may change what.** Only the people that NOTES.md names can change a household, a circle, a request, the parish's settings or someone's reminders. A decline stands for 30 days, and it or a closing leaves the waiting household a notice. Nobody who is disabled is admitted or answered, or is handed a circle.
- **Mail.** Mail about a circle has one recipient, and can't read a saved address or phone number. None is written for a disabled account. A reminder is only for a member who has them on, and the host and time that are worked out for it are right. If what such a member is on record as having been told is wrong, a correction is due.

The rules in src/rules.stet are also checked on every save. Two of them are checked but not proved: that only an admin sets a role, and that each edit of the server's list of disabled accounts is true. The proofs trust signing in, Stet's store, and that this list is complete.

The rest is only tested, by `stet test`, and some of those tests need Chromium:
- All that the page shows or sends back is only tested, and so are the name and address beside a gathering, the order of suggestions, the limits on dates, and figures such as a number of guests.
- The claims share two things with the code, and so can't vouch for them: the time in the parish's zone, and how a saved order is read as a host for each turn. Tests check those by what people are sent.
- Tests vary an address or an email address, and compare all that outsiders are sent by the other routes. They also cover the three gaps that the generated access test reports.
- What a mail says, when it goes, the record of who was told what, the retries and the office's warning are tested, with simulated crashes and outages.
- The Ethiopian calendar and opening older data are only tested. So is the fact that a valid call is accepted, apart from a welcome, for which that's proved.

## Finding your way round
The server is in src/, and the page is in site/. `stet run --watch` serves each edit at http://127.0.0.1:8081.

Start with src/brief.stet, which states the main rules for the proofs, and then read fit.stet, rotation.stet, rules.stet and access.stet. Mail starts in letters.stet for requests and answers, in digest.stet for reminders and corrections, and in mail_trouble.stet for mail that fails. Most tests start from the circle in sample_circle.tests.

## Stet's page parts
The page uses the look, data_table, sortable, dialog, menus, tabs, toasts, combobox, avatar and icons. A circle's gatherings and households are plain lists and not data tables, since their order is the hosting order and shouldn't be sorted. A newcomer's place is a plain select and not a combobox, since a circle has few hosts, and their order matters. The accounts screen keeps the starter's list.

## Putting it online
Stet's pages are experimental, and `stet doc KNOWN.pages` lists their known bugs.

For a hosting service, run `stet release --verify --target x86_64-linux-gnu` and then `stet deploy docker`, which adds a Dockerfile and out/backup. Ship everything in out/, and give it these settings. `stet doc DEPLOY BACKUPS` has the rest.
- HOST=0.0.0.0 serves other machines, and PORT is 8080 by default. HOSTS lists the names that people call it by, separated by commas, such as notes.example.com or a router's nas.lan or nas.fritz.box. The server refuses any other, apart from an address or a local name such as localhost.
- STET_BEHIND_PROXY=https says that a proxy in front of it handles TLS. With no proxy, as on a local network, set it to `none`. Passwords and cookies then travel unencrypted.
- DATA is the folder that it saves in, which has to be on a disk that lasts. After the first start, set DATA_THERE=1, so that it won't start empty if that disk is missing. Back it up with `out/backup --from FOLDER --to NEW_FOLDER`, and never with cp. Do that before an upgrade too, since an earlier build may refuse what a later one has saved.
- ADMIN_EMAIL and ADMIN_PASSWORD add an admin. Use an address that's yours, since its mail can reset the password. If no admin can sign in, a new address adds another.
- SMTP is the mail relay's HOST:PORT, and SMTP_LOGIN is user:password@HOST if it needs a login. MAIL_FROM is the sender's address, and SITE_URL is where a mail's links lead. If mail fails, the Parish screen says so after an hour, and the log says why.
