# At Least This Many Birds

This is a web app for a group of birders who count one park on one morning. Adding up their reports would count a moving flock twice, so the app works out how many birds must have been present.

A leader lists the lookout posts, and the fewest minutes that a bird needs to move between any two. Watchers report from their phones. For each species, the app slides a window that's shorter than that travel time across the morning, and adds the largest report from each post. Everyone on the count sees the best window on a chart, beside the raw total.

## Try it
You need Stet, and Node 22.15 or later.

1. Run `stet run --watch` in this folder, and open http://127.0.0.1:8081.
2. Press "Create an account", enter ann@example.com, the name Ann and a password of at least 8 characters, and press "Join". No mail is sent, so copy the code from the terminal, and press "Join" again.
3. Press "Start a count", and name it Mill Marsh. Leave the date, and the hours of 07:00 to 10:00. Name the two posts Hide and Reeds, press "Add a post" for a third called Dam, and enter a travel time of 5 minutes. Press "Start the count".
4. Press "Copy the link", and open that in a private window. Create an account there for Bo, at bo@example.com, and press "Join the count".
5. On the Sightings tab, fill in each of these, and press "Report".

   | Watcher | Species | How many | Post | Time |
   |-|-|-|-|-|
   | Ann | Teal | 30 | Hide | 08:00 |
   | Bo | Teal | 12 | Reeds | 08:02 |
   | Bo | Teal | 30 | Dam | 08:20 |

6. Open Results. It says **at least 42**, beside a **raw total of 72**, and the best window is 07:58–08:02. The first two reports are added, since no bird could get from the Hide to the Reeds in two minutes. The 30 at the Dam may be the Hide's flock again, so that flock is counted once.
7. As Ann, press "Close the count" and then "Close it". Both windows now say "Closed. These results are final."

Before closing, the leader can vet a count with *rulings*. In Results they count one name as another or mark it as unidentified, and in Sightings they set a report aside. The Rulings tab lists those, and lets the leader undo them. Results also has a spreadsheet to download. "Start another like this", on the Plan tab, repeats a count, and shows last time's numbers beside the new ones.

## What's proved
These hold for every input. They're about this release's calls that return, and not about what another release saved, and they trust Stet's store and sign-in.

- **The app never claims too many birds.** Neither a species' number nor the total "At least" is more than the birds that were there. That's as long as no bird beat the travel time, no report has more birds than were at its post in that minute, and any rulings are right and leave each species with one name. Whatever is reported, neither is more than its raw total.
- **It finds the best window.** A window takes just the largest report from each post. None that starts in the count's hours has more birds than the best, and the earliest wins a tie. Each sighting of an open count that isn't set aside is in just one row.
- **Closing is final.** It saves the results from the moment before, with the totals that the leader confirmed, and they're then sent as they were saved. A closed count's plan, sightings, rulings and results never change.
- **People change only what's theirs.** Watchers add, edit and delete only their own sightings. Only the leader changes, vets, closes or deletes a count, replaces its link or removes a watcher. Anyone else has to join for themselves, with the current link.
- **A count is private.** A stranger who asks about it without its link gets the same answer as if there were no counts. Nothing that a watcher is told depends on the link unless they lead the count, though trying a link tells them whether it works. This covers the calls that src/privacy.stet lists, one at a time.
- **Rulings never raise "At least",** or change a sighting. A count that has none left gets exactly the unvetted results.

These smaller things are proved too:
- A watcher's valid report to an open count is saved as it was sent, and every sighting stays within its count's posts and hours.
- The one call that changes a plan never passes a name from one post to another if either has sightings.
- Last time's numbers are those in the earlier count's own results, and are sent just to those who are on both counts. Repeating a count changes neither one's own numbers.
- In an open count, a row's name has a question mark only if all of its counted reports under that name do.
- No screen asks to close a count while the page knows of an unsaved change to its plan. This is the only proof about the page.

A few rules aren't proved, but are checked on every call, which saves nothing if it would break one. They're the limits on names, numbers, reasons and posts, that no two posts have the same name, that removing a watcher ends their link, and that only staff can set someone else's name.

## What's only tested
- **Everything else that the page shows and sends.** That includes the chart, the spreadsheet, a report's post and time, and finding an unsaved plan on the device.
- **Which names are valid, which are the same name, and which have a question mark.** The proofs take that as given. The tests try Unicode's spaces, punctuation, invisible characters, accents and cases.
- **Following the rulings.** It's only tested that the results are given all of a count's rulings on names, and that a loop or a second ruling on a name is refused.
- **The details of a row,** such as its place in the order, the rest of its spelling, its window's end time and which reports are marked as counted.
- **That the other things that people may do are accepted and saved rightly,** that a count doesn't show in a stranger's other replies, and that the saved copy of the link that each watcher joined with is never sent. Drawn runs by three people are compared with a plain model.
- **Accounts, lost replies, crashes, several people at once, and earlier releases' data.**
- **Speed.** A count of 10,000 sightings gives its results in under a second, even if it's vetted or repeats another as large.

## Limits
A count has 1 to 30 posts and a travel time of 1 to 120 minutes. A sighting is of 1 to 1,000,000 birds, and the reason for setting one aside has up to 200 characters. There's no limit on sightings, rulings or counts.

**A flock can still be counted twice** in these ways:
- The app only knows that names overlap, as "Teal", "Eurasian Teal" and "duck sp." may, when the leader says so. An emoji, or a look-alike letter from another alphabet, also makes a new name. The form suggests the names that are already in the count, so that watchers agree.
- It can't know that two posts are one place, such as North hide and Old hide. Look-alike posts that an early release saved, such as "Hide" and "Hide.", also stay two.
- Two posts that have no sightings yet can swap names. A watcher who had chosen one then reports under the other's name.
- A count has no time zone. A phone that's set to another zone suggests the wrong time, with no warning, and on the night that the clocks go back, the repeated hour is taken as one.

**Vetting and closing** have these limits:
- Pooled reports from one post aren't added together. If "Teal (male)" and "Teal (female)" both count as Teal, 12 males and 8 females at the Hide in one window come to at least 12, and not 20.
- A watcher can delete a set-aside sighting and report it again, and it then counts.
- The leader confirms only the totals, so a row may change while they're being asked, as when 1 Smew is corrected to 1 Dodo.
- A change to the plan that's unsaved on another device, or in another browser, doesn't stop the closing. Nor can a change call back a closing that has already been sent.
- Nobody but its leader can close a count, or take it over, even if the leader's account is disabled.

**Last time's rows** are matched by their own names, and not by those that they were also reported as. If Teal counted as Eurasian Teal last time, this time's Teal gets a dash until the leader makes the same ruling again. A watcher who isn't on the earlier count sees nothing of it, and isn't told why.

**Watchers** are told apart only by the names that they chose, and can't leave a count by themselves. On a slow signal, what they type before the last report is saved may be dropped. With no signal, a report stays in the form, and they have to press "Report" again. The page has only been tried in Chromium.

## Working on it
    stet test           # checks the code and runs its tests, a few of which need Chromium
    stet prove          # proves its claims
    stet accept         # records the stored types, after they change
    slow/NAME.py        # runs one of the slow tests, after `stet build`

NOTES.md has the rules, and AGENTS.md says how to keep them. The server is in src/, the page is in site/, and what both use is in share/. Start reading at share/tally.stet and share/pooling.stet, which count the birds. Then read src/state.stet and src/state_rules.stet, which have the data and its rules, and src/access.stet, which says who may do what.

These files are only proofs, and nothing in them runs: vetting.stet, repeating.stet, finality.stet and privacy.stet in src/, and never_too_many.stet, headline.stet and never_higher.stet in share/. Vetting itself is in src/rulings.stet, repeating and closing are in src/counts.stet, and last time's numbers are in src/last_time.stet.

## Parts
The page uses Stet's look, data_table, combobox, dialog, drafts, tabs, toasts, tooltips, avatar and icons. The chart is drawn by hand, since there's no part for one. These were left:
- MultiSelect, for the posts, because a post has to keep its id when it's renamed.
- sortable, because the order of the posts changes no result.
- range_slider, because the window has a fixed length, and so needs one thumb.

## Putting it online
Stet's pages are experimental, and `stet doc KNOWN.pages` lists their known bugs.

For a hosting service, run `stet release --verify --target x86_64-linux-gnu` and then `stet deploy docker`, which adds a Dockerfile and out/backup. Ship everything in out/, and give it these settings. `stet doc DEPLOY BACKUPS` has the rest. The Dockerfile, backups, and mail over TLS or with a login haven't been tried with this app.
- HOST=0.0.0.0 serves other machines, and PORT is 8080 by default. HOSTS lists the names that people call it by, separated by commas, such as notes.example.com or a router's nas.lan or nas.fritz.box. The server refuses any other, apart from an address or a local name such as localhost.
- STET_BEHIND_PROXY=https says that a proxy in front of it handles TLS. With no proxy, as on a local network, set it to `none`. Passwords and cookies then travel unencrypted.
- DATA is the folder that it saves in, which has to be on a disk that lasts. After the first start, set DATA_THERE=1, so that it won't start empty if that disk is missing. Back it up with `out/backup --from FOLDER --to NEW_FOLDER`, and never with cp.
- ADMIN_EMAIL and ADMIN_PASSWORD add an admin. Use an address that's yours, since its mail can reset the password. If no admin can sign in, a new address adds another.
- SMTP is the mail relay's HOST:PORT, and SMTP_LOGIN is user:password@HOST if it needs a login. MAIL_FROM is the sender's address, and SITE_URL is where a mail's links lead.

On data from before results were saved, the first start works out and saves those of each closed count, and stops with an error if there's no room for them. It goes by this release's rules, so a count that one of the first releases closed may get another number than it showed. Don't let such data, or a backup of it, skip to a release that counts differently again. Once a count is closed or a post gives up a name, going back to a release that didn't save those takes a backup. So does going back to one from before rulings or last time's numbers, once this one has saved anything.

A built server starts with no settings, but nobody can create an account until it can send mail, or has SMTP=log to print it. Anyone can then create one, with a code that's mailed to them, unless share/joining.stet says otherwise. Counts don't need an admin. At /people, staff invite and disable members, and admins give roles and can demote or disable each other.
