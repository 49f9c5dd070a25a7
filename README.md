# At Least This Many Birds

Birders pool a morning's sightings into the number that must have been present, without counting a moving flock twice.

A leader lists the lookout posts and the travel time between them, and sends a link to the watchers, who report from their phones. Everyone on the count sees each species' best window on a chart beside its raw total. They can slide the window themselves, read the sum behind it, and download the results. Once the leader closes the count, it's final.

    stet run --watch    # serves it at http://127.0.0.1:8081
    stet test           # checks the code and runs its tests
    stet prove          # proves its claims
    stet accept         # records the stored types, after they change

These need Node 22.15 or later, and a few tests need Chromium. To try it, create an account with the code that `stet run` prints, and start a count. A built server also starts with no settings, but nobody can create an account until it can send mail, or has SMTP=log to print it.

NOTES.md has the rules and the open questions. Start reading the code at share/tally.stet, which counts, src/state.stet, which has the data and its rules, and src/access.stet, which says who may do what. The page is in site/.

## What's proved
Of the function that turns one species' reports into its number (share/tally.stet and share/never_too_many.stet):
- A window is shorter than the travel time, and takes just the largest report from each post.
- No window that starts in the count's hours has more birds than the best one, and every earlier one has fewer.
- The number is never more than the birds that were really there, however they moved, as long as none beat the travel time and no report overstates what was at its post.
- The number is never more than the raw total.

Of every change that the server can save (src/state.stet):
- Only a count's watchers add sightings to it, and each adds, edits and deletes only their own.
- A closed count's plan and sightings never change, and it's never reopened.
- Only the leader changes, closes or deletes a count, replaces its link or removes a watcher.
- A sighting is only saved if it passes the check of its post and time. That check itself is only tested.

## What isn't proved
That a new plan leaves no sighting out is checked on every save, and so are the limits on names, numbers and posts.

These are only tested:
- Sorting the sightings into species, adding up the species, and all that the page shows.
- That a stranger can't see a count, or join it without its link. Sightings and links are also private rows, which only a count's watchers and the rules can open.
- That what people may do works, with lost replies, crashes, stale screens and several of them at once.

The app can't know that two different names, such as "Teal" and "Eurasian Teal", mean one species. It suggests the names that are already in the count, so that watchers agree.

## Parts
The page uses Stet's look, data_table, combobox, dialog, tabs, toasts, tooltips, avatar and icons. The chart is drawn by hand, since there's no part for one. These were left:
- MultiSelect, for the posts, because a post has to keep its id when it's renamed.
- sortable, because the order of the posts changes no result.
- range_slider, because the window has a fixed length, and so needs one thumb.

## Putting it online
Stet's pages are experimental, and `stet doc KNOWN.pages` lists their known bugs.

For a hosting service, run `stet release --verify --target x86_64-linux-gnu` and then `stet deploy docker`, which adds a Dockerfile and out/backup. Ship everything in out/, and give it these settings. `stet doc DEPLOY BACKUPS` has the rest.
- HOST=0.0.0.0 serves other machines, and PORT is 8080 by default. HOSTS lists the names that people call it by, separated by commas, such as notes.example.com or a router's nas.lan or nas.fritz.box. The server refuses any other, apart from an address or a local name such as localhost.
- STET_BEHIND_PROXY=https says that a proxy in front of it handles TLS. With no proxy, as on a local network, set it to `none`. Passwords and cookies then travel unencrypted.
- DATA is the folder that it saves in, which has to be on a disk that lasts. After the first start, set DATA_THERE=1, so that it won't start empty if that disk is missing. Back it up with `out/backup --from FOLDER --to NEW_FOLDER`, and never with cp.
- ADMIN_EMAIL and ADMIN_PASSWORD add an admin. Use an address that's yours, since its mail can reset the password. If no admin can sign in, a new address adds another.
- SMTP is the mail relay's HOST:PORT, and SMTP_LOGIN is user:password@HOST if it needs a login. MAIL_FROM is the sender's address, and SITE_URL is where a mail's links lead.

Anyone can create an account, with a code that's mailed to them, unless share/joining.stet says otherwise. Counts don't need an admin. At /people, staff invite and disable members, and admins give roles and can demote or disable each other.
