# A Place in a Mahber

A web app for an Ethiopian Orthodox parish. It shows a newcomer the fellowship circles that they'd fit into, and when they'd likely first host. They ask to join, and the circle's leader welcomes or declines them. Members see each gathering's host and address, with its date in both calendars. NOTES.md has the rules.

    ADMIN_EMAIL=you@example.com ADMIN_PASSWORD=… stet run --watch    # serves http://127.0.0.1:8081
    stet test
    stet prove

That needs Node 22.15 or later, and some tests need Chromium. Anyone can create an account with a mailed code, and `stet run` prints the mail. Sign in as the admin, set the time zone under Parish, and make someone a leader under Accounts and roles. They can then start a circle. Admins can demote or disable each other.

The server is in src/, and the page in site/. Start reading at src/fit.stet, src/rotation.stet, src/rules.stet and src/access.stet.

## What's proved, and what's tested
Proved:
- Given a circle's homes, a newcomer is said to fit exactly when everyone would fit in every hosting home, their own included. Collecting those homes, and listing the suggestions, is only tested.
- Adding a host to a hosting order leaves its next three hosts as they were, and drops nobody.
- Moving an order on by some gatherings doesn't change who hosts the later ones. Counting the gatherings that have passed is only tested.

Checked on every save, which is refused if one is broken:
- Nobody is admitted unless everyone fits, and the next three hosts and their dates stay the same.
- A household that has an account is only admitted if it asked.
- Only the people that NOTES.md names can change a household or a circle.

Only tested:
- Only a circle's members see its addresses. The compiler checks that just one function can read a saved address, and a test checks that an outsider's replies are the same whatever the address is.
- The Ethiopian calendar, the dates, and everything that the page shows.

## Stet's page parts
The page uses the look, data_table, sortable, dialog, menus, tabs, toasts, combobox, avatar and icons. A circle's gatherings and households are plain lists and not data tables, since their order is the hosting order and shouldn't be sorted. The accounts screen keeps the starter's list.

## Putting it online
Stet's pages are experimental, and `stet doc KNOWN.pages` lists their known bugs.

For a hosting service, run `stet release --verify --target x86_64-linux-gnu` and then `stet deploy docker`, which adds a Dockerfile and out/backup. Ship everything in out/, and give it these settings. `stet doc DEPLOY BACKUPS` has the rest.
- HOST=0.0.0.0 serves other machines, and PORT is 8080 by default. HOSTS lists the names that people call it by, separated by commas, such as notes.example.com or a router's nas.lan or nas.fritz.box. The server refuses any other, apart from an address or a local name such as localhost.
- STET_BEHIND_PROXY=https says that a proxy in front of it handles TLS. With no proxy, as on a local network, set it to `none`. Passwords and cookies then travel unencrypted.
- DATA is the folder that it saves in, which has to be on a disk that lasts. After the first start, set DATA_THERE=1, so that it won't start empty if that disk is missing. Back it up with `out/backup --from FOLDER --to NEW_FOLDER`, and never with cp.
- ADMIN_EMAIL and ADMIN_PASSWORD add an admin. Use an address that's yours, since its mail can reset the password. If no admin can sign in, a new address adds another.
- SMTP is the mail relay's HOST:PORT, and SMTP_LOGIN is user:password@HOST if it needs a login. MAIL_FROM is the sender's address, and SITE_URL is where a mail's links lead.
