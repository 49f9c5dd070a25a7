# Reviews

## 8 January 2027, at 8816353
Two bugs were found, both in the form for reporting a sighting. Either can have a flock counted twice, with no warning. Each was seen in a scene, and its first case also in Chromium against the built server. None was found in the server.

The cases use Mill Marsh, from 07:00 to 10:00, with 5 minutes of travel and the posts Hide, Reeds and Dam. They take place during the count.

### Bug 1: deleting a sighting sends the watcher back to their old post
**Input.** Bo reports 1 Wren and then 2 Coot from the Hide. He walks to the Reeds, and chooses Reeds under Post. He then deletes the Coot, which was a mistake. At 09:11 he types Teal and 30, and presses Report. Ann, beside him at the Reeds, reports the same 30 Teal at 09:11.

**Right answer.** His Teal are from the Reeds, and there are at least 30. NOTES.md says "Their post stays until they choose another", and SPEC.md that two reports from one post in one window are never added together.

**What it did.** Post changed back to Hide when the Coot was deleted. His Teal were saved from the Hide, and the results said at least 60. The message "Reported 30 Teal at 09:11" doesn't name the post.

His post also changes in these cases:
- He chooses Reeds as above, types a species in another count's form on the same device, and comes back. Post is Hide.
- He reports from the Reeds, and then corrects that sighting's post to Dam, as for a partner's note. The form for his next report now has Dam.

### Bug 2: a typed time is replaced by the present one, after a look at another tab
**Input.** At 09:00 Ann reports 30 Teal at the Reeds. Bo begins to enter a note from earlier, and types 08:00 under Time. He looks at Results and comes back to Sightings, where Time still has 08:00. He chooses Hide, types Teal and 30, and presses Report.

**Right answer.** His Teal are saved at 08:00, and there are at least 30, as happens if he doesn't look at Results. NOTES.md says that the time follows the clock only until the watcher types one, and that "A report comes back with the time that it had".

**What it did.** Time changed to 09:00 when he chose the post. His Teal were saved at 09:00, and the results said at least 60.

It also happens if he types 08:00 and "Teel", checks the spelling in Results, comes back a minute later, presses "Continue here", and erases the name to type it again. That was saved at 09:01. Reloading in place of looking at Results loses the time too, once the species and the number are erased.

### For the owner to decide
These were all seen. They may be deliberate, or README.md or NOTES.md allows them, but each could hurt a user.
- **Closing checks only the totals.** While Ann was being asked to confirm, Bo changed his 1 Smew to 1 Dodo. The count closed, for good, with a Dodo that she hadn't been asked about.
- **Swapping two posts' names moves the watchers.** It's allowed until either has a sighting. Bo had chosen Hide and typed a report when Ann swapped Hide and Reeds, and it was saved from Reeds.
- **One place under two names is added twice.** With Hide renamed North hide and an Old hide added, 30 Teal at each came to 60.
- **Names that overlap are added until the leader rules on them.** "Teal" and "Teal 🦆", with 40 each at one post and minute, are two species and 80 birds. "Teal" with a Cyrillic Т is also a second species, though it looks the same.
- **A phone in another time zone suggests the wrong time,** and it's saved with no warning. One that was set an hour ahead gave a time an hour late.
- **"Set the time to now" stops the clock on an empty report.** Bo typed a time, pressed that at 09:11, and began a report 20 minutes later. It was saved at 09:11.
- **One doubtful report can name a sure row.** 1 "Teal?" and then 40 "Teal" give a row of 40 that's called "Teal?".
- **A question about a ruling vanishes if the name leaves the results.** Ann had typed what Smew counts as when Bo deleted the only Smew. The dialog closed, and nothing was saved. NOTES.md's "is saved even if the name has left the results" holds only once she has pressed Save.
- **Nobody can close a count whose leader's account is disabled,** so its results never become final.
- **A watcher who isn't on the earlier count sees nothing of last time,** and isn't told why. That's the open question in NOTES.md.
- **Pooled males and females aren't added, and last time matches only a row's own name.** Both are as README.md's "Limits" says.

### What else was tried
- A chain of 300 drawn counts, each repeating the last, through the built server against a separate model. They had ties, the day's first and last minutes, 1 to 120 minutes of travel, chained rulings and set-aside sightings, and half were closed. All matched, and were the same after a restart.
- A stranger's calls, a removed watcher, odd ids, and 30 closings that each raced with 12 reports.
- Names in several scripts, the years 0 and 9999, the largest post id, numbers with separators, and formulas as names in the spreadsheet.
- Lost and late replies, no signal, kept drafts, and joining or leaving the earlier count while a repeat's results are open.
- In Chromium, long names and millions of birds at 390 pixels wide, and 10,000 sightings of one species, whose chart took 2 seconds to open.

Data from earlier releases, mail and the account screens weren't tried, apart from joining, signing in and out, and disabling an account.
