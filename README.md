# At Least This Many Birds

Birders pool a morning's sightings into the number that must have been present, without counting a moving flock twice.

A leader lists the lookout posts and the travel time between them, and sends a link to the watchers, who report from their phones. Everyone on the count sees each species' best window on a chart beside its raw total. They can slide the window themselves, read the sum behind it, and download the results. Once the leader closes the count, its results are saved, and no later version changes them.

Before that, the leader can vet it. In the results, they count one name as another or mark it as unidentified, and in the list of sightings they set one aside with a reason. The Rulings tab shows everyone all of those, and the sightings that have a question mark, and lets the leader undo any ruling.

A count that's started by "Start another like this" shows last time's total and each name's number beside its own, and lists what wasn't counted this time. Those are the earlier count's results, so only people who are on both counts see them.

    stet run --watch    # serves it at http://127.0.0.1:8081
    stet test           # checks the code and runs its tests
    stet prove          # proves its claims
    stet accept         # records the stored types, after they change
    slow/NAME.py        # runs one of the slow tests, after `stet build`

These need Node 22.15 or later, and a few tests need Chromium. To try it, create an account with the code that `stet run` prints, and start a count. A built server also starts with no settings, but nobody can create an account until it can send mail, or has SMTP=log to print it.

NOTES.md has the rules. Start reading the code at share/tally.stet and share/pooling.stet, which count, share/meanings.stet, which follows the rulings on names, src/state.stet, which has the data and its rules, and src/access.stet, which says who may do what. The page is in site/.

## What's proved
These gaps apply to all of it:
- The proofs stop at the server, apart from the one about an unsaved plan. What the page sends and shows, such as a report's post and time or which row a number is beside, is only tested.
- Which names are accepted, and which spellings are one name, is only tested.
- The proofs cover calls that return, and not a panic or how long a reply takes. They trust Stet's store and sign-in.

**One species' number** (share/tally.stet and share/never_too_many.stet):
- A window is shorter than the travel time, and takes just the largest report from each post.
- No window that starts in the count's hours has more birds than the best one, and every earlier one has fewer.
- The number is never more than the birds that were really there, however they moved. That's as long as none beat the travel time, and no report has more birds than were at its post in that minute.
- The number is never more than the raw total.

The end time that's given for a window, and which reports are marked as counted, are only tested.

**An open count's results** (share/pooling.stet, share/headline.stet and src/results.stet):
- Everyone on a count can get them, and nobody else. They come from its saved plan and all of its saved sightings that aren't set aside.
- Each of those sightings lands in just one row, which is a species or an unidentified name. A row's number and raw total come from all of its sightings and no others.
- The headline "At least" is the sum of the species' numbers, without the unidentified rows. It's never more than the raw total.
- The headline is never more than the birds that were there, on the same conditions as for one species. The rulings also have to be right, and leave each species with just one name.
- A row's name has a question mark only if all of its counted reports under that name have one.

Which characters are question marks, which spelling a row takes beyond that, and its other names, are only tested (src/spelling.tests).

**Rulings** (src/vetting.stet, share/never_higher.stet, share/meanings.stet and src/rulings.stet):
- No set of rulings makes "At least" higher than it would be with none.
- Making or undoing a ruling changes that ruling and nothing else, and a count that has none left gets exactly the unvetted results. The leader of an open count can always undo a ruling on a name.
- Given rulings with at most one for each name, a name is pooled with the one that it counts as, and so on down the chain. Any other name is never pooled under another, and its row is unidentified just when it's marked so. That the results are given all of the count's saved rulings on names is only tested.
- A sighting can't be set aside or put back if its watcher has changed it since the leader saw it.

That a second ruling on a name or a loop is refused, and that any other ruling is accepted, is only tested. So is which sightings are marked as having a question mark, or as changed since they were set aside.

**A closed count's results** (src/finality.stet, src/results.stet and src/state.stet):
- They're the results from the moment before it was closed, with the totals that the leader confirmed. The leader confirms only the totals, so a row may have changed while they were being asked.
- They're sent just as they were saved, to everyone on the count and nobody else, and aren't worked out again from its sightings or rulings.
- Every closing saves its totals, and nothing edits, removes or adds to a count's saved results.
- A count that an earlier release closed without saving its results is given those that this release works out for it, apart from the rows' spellings. That those are the ones that it showed, and that the server finds each such count as it starts, is only tested.

**An unsaved plan** (site/src/app.stet):
- No screen asks the server to close a count while the page knows of an unsaved change to its plan.

That the page finds every such change on the device, and lets the count be closed when there's none, is only tested (src/unsaved_plan.tests).

**Last time's numbers** (src/last_time.stet, src/repeating.stet, and `repeat` in src/counts.stet):
- Anyone on a count can repeat it with any valid plan, and the new count remembers which it repeats. One that's started afresh repeats none.
- You're sent last time's numbers just when the earlier count still exists, and you're on both.
- Last time's total, title and date are those in the earlier count's own results.
- Each row gets the number of last time's row with the same name, or none if there was no such row.
- "Not counted this time" has just last time's rows that have no match, in their order, with their numbers and whether they're unidentified.
- Repeating a count changes no other count's results, and a repeat's own are what they'd be if it had been started afresh.

**Posts' names** (src/post_names.stet, and `change_plan` in src/counts.stet):
- A change of plan never passes a name from one post to another if either has sightings. That check refuses nothing else.
- The count remembers which post last had each name, so this holds through any series of changes.

These are proved of `change_plan`, which is the only way to edit a plan today. They wouldn't cover another that's added later.

**Every change that the server can save** (src/state.stet):
- Only a count's watchers add sightings to it, and each adds, edits and deletes only their own.
- A closed count's plan, sightings and rulings never change, and it's never reopened.
- Only the leader of an open count makes or undoes a ruling, and doing so never changes a sighting. A watcher who deletes a set-aside sighting deletes its ruling with it.
- Only the leader changes, closes or deletes a count, replaces its link or removes a watcher.
- A count only repeats one that its leader was on when they started it, and which one never changes.
- The leader is on the count from its start, and can't be taken off it. Anyone else has to join for themselves, with its current link.
- Every sighting is from one of its count's posts and within its hours, and stays so through any new plan.

These don't cover what another release saved. That the person joining really sent the link is proved of `join` alone, which is the only way to join today.

**What takes effect** (src/watchers.stet, src/sightings.stet and src/counts.stet):
- A count's current link always lets its holder join.
- A watcher's report is saved as it was sent, if it has a valid name, is from one of an open count's posts, and is within that count's hours.
- If the server accepts closing a count, removing a watcher or deleting a sighting, it has been done.
- An accepted correction to a sighting is saved as the server's reply gives it. That this is what the watcher asked for is only tested.

**What's kept secret** (src/privacy.stet):
- Someone who isn't on a count, and asks about it without its current link, gets the same answer as if there were no counts at all. A person's list has only counts that they're on.
- Unless you lead a count, nothing in the overview, results, sightings, rulings or watchers that you're sent depends on its link. Nor does the reply to a change that you try. Trying a link does tell you whether it's the current one.

These cover the calls that src/privacy.stet lists, one at a time. It's only tested that a count doesn't show in a stranger's other replies. The server also keeps the link that each watcher joined with, and it's only tested that those copies aren't sent to anyone.

## What's checked at run time
These aren't proved, but a call that would break one saves nothing:
- The limits on names, numbers, reasons and posts, and that no two posts have the same name.
- Removing a watcher ends the link that they had.
- Only staff can set someone else's name.

## What's only tested
- Which names are the same. share/names.tests tries every space, punctuation mark, invisible character, cased letter and other form of a letter in Unicode, and the usual accents and apostrophes.
- That the other things that people may do are accepted and saved rightly, and the order and spelling of the species. src/whole_morning.tests plays drawn runs by three people on a count and its repeat, rulings included, against a plain model. It also checks that no link is in what an ordinary watcher reads.
- That a count's sightings, rulings, plan and watchers don't show in any other reply to a stranger, such as one about a count of their own. Nor does a new sighting show to someone who is only on its repeat (src/access.tests).
- That a refused plan names the right name, and that any other is saved. src/post_names.tests compares drawn series of plans with a model that keeps them all.
- That the screens and the spreadsheet show a closed count's saved results (src/finality.tests), and that real earlier and later builds agree on them (slow/other_versions.py).
- That large counts can be closed, and are the same after a restart (test/large_count.py and slow/largest_count.py).
- That a count of 10,000 sightings, with a chain of 100 names and 1,000 set aside, gives its results in under a second (test/large_vetting.py).
- That a repeat's results come in under a second, with 10,000 sightings in each count (test/large_repeat.py).
- That the leader can vet a count on a phone, and a repeat's results fit one, with no sideways scrolling (src/vetting_screens.tests and src/last_time_screens.tests).
- That a report has the post and the time that its watcher meant, whatever they do meanwhile (src/report_form.tests and src/next_report.tests), and that unsent reports and plans are kept (src/unsent.tests).
- That every row of a list with pages can be reached as it grows and shrinks (src/long_lists.tests).
- That working out the totals costs less than twelve times what listing the sightings does (test/large_count.py).
- Lost replies, crashes, stale screens and several people at once.
- Accounts, that a person's list has all of their counts and the right totals, and all that the page shows.

## Limits
A count has 1 to 30 posts and a travel time of 1 to 120 minutes. A sighting is of 1 to 1,000,000 birds, and the reason for setting one aside has up to 200 characters. There's no limit on sightings, rulings or counts.

A count has no time zone. A phone that's set to another zone suggests the wrong time, with no warning, and on the night that the clocks go back, the repeated hour is taken as one.

Nobody but its leader can close a count, or take it over, even if the leader's account is disabled. Nor can a watcher leave a count by themselves.

The app only knows that names overlap, as "Teal", "Eurasian Teal" and "duck sp." may, when the leader says so. Until then, one flock can be counted under each. It suggests the names that are already in the count, so that watchers agree.

A change to the plan that's unsaved on another device isn't known, so it doesn't stop the count from being closed. Another browser counts as another device. Nor can a change call back a closing that has already been sent.

Pooled reports of males and females from one post aren't added together. If "Teal (male)" and "Teal (female)" both count as Teal, 12 males and 8 females at the Hide in one window come to at least 12, and not 20.

A row is matched with last time's by its own name, and not by one that it was only also reported as. If Teal counted as Eurasian Teal last time, this time's Teal gets a dash, and Eurasian Teal is listed as not counted, until the leader makes the same ruling again.

The app can't know that two different names mean one place. If the leader renames Hide to North hide, and then adds a post called Old hide at the same spot, reports from the two are added together. So are those from look-alike posts that an early release saved, such as "Hide" and "Hide.".

## Parts
The page uses Stet's look, data_table, combobox, dialog, drafts, tabs, toasts, tooltips, avatar and icons. The chart is drawn by hand, since there's no part for one. These were left:
- MultiSelect, for the posts, because a post has to keep its id when it's renamed.
- sortable, because the order of the posts changes no result.
- range_slider, because the window has a fixed length, and so needs one thumb.

## Putting it online
Stet's pages are experimental, and `stet doc KNOWN.pages` lists their known bugs.

For a hosting service, run `stet release --verify --target x86_64-linux-gnu` and then `stet deploy docker`, which adds a Dockerfile and out/backup. Ship everything in out/, and give it these settings. `stet doc DEPLOY BACKUPS` has the rest.
- HOST=0.0.0.0 serves other machines, and PORT is 8080 by default. HOSTS lists the names that people call it by, separated by commas, such as notes.example.com or a router's nas.lan or nas.fritz.box. The server refuses any other, apart from an address or a local name such as localhost.
- STET_BEHIND_PROXY=https says that a proxy in front of it handles TLS. With no proxy, as on a local network, set it to `none`. Passwords and cookies then travel unencrypted.
- DATA is the folder that it saves in, which has to be on a disk that lasts. After the first start, set DATA_THERE=1, so that it won't start empty if that disk is missing. Back it up with `out/backup --from FOLDER --to NEW_FOLDER`, and never with cp.
- ADMIN_EMAIL and ADMIN_PASSWORD add an admin. Use an address that's yours, since its mail can reset the password. If no admin can sign in, a new address adds another.
- SMTP is the mail relay's HOST:PORT, and SMTP_LOGIN is user:password@HOST if it needs a login. MAIL_FROM is the sender's address, and SITE_URL is where a mail's links lead.

On data from before results were saved, the first start saves those of each closed count, and stops with an error if there's no room for them. Don't let such data, or a backup of it, skip to a release that counts differently, which would fix them by its own rules. Once a count is closed or a post gives up a name, going back to a release that didn't save those takes a backup. So does going back to one from before rulings or last time's numbers, once this one has saved anything.

Anyone can create an account, with a code that's mailed to them, unless share/joining.stet says otherwise. Counts don't need an admin. At /people, staff invite and disable members, and admins give roles and can demote or disable each other.
