# Reviews

Bugs 1 to 3 have since been fixed. So have closing over an unsaved plan, "Set the time to now" stopping the clock, and a doubtful report naming a sure row. The question about last time is settled, as NOTES.md says.

## 8 January 2027, at 8816353
Two bugs were found, both in the form for reporting a sighting. Either can have a flock counted twice, with no warning. Each was seen in a scene, and its first case also in Chromium against the built server. None was found in the server.

The cases use Mill Marsh, from 07:00 to 10:00, with 5 minutes of travel and the posts Hide, Reeds and Dam. They take place during the count.

### Bug 1: deleting a sighting sends the watcher back to their old post
**Input.** Bo reports 1 Wren and then 2 Coot from the Hide. He walks to the Reeds, and chooses Reeds under Post. He then deletes the Coot, which was a mistake. At 09:11 he types Teal and 30, and presses Report. Ann, beside him at the Reeds, reports the same 30 Teal at 09:11.

**Right answer.** His Teal are from the Reeds, and there are at least 30. NOTES.md says "Their post stays until they choose another", and SPEC.md that two reports from one post in one window are never added together.

**What it did.** Post changed back to Hide when the Coot was deleted. His Teal were saved from the Hide, and the results said at least 60. The message "Reported 30 Teal at 09:11" doesn't name the post.

His post also changes in these cases:
- He chooses Reeds as above, types a species in another count's form on the same device, and comes back. Post is Hide.
- He reports from the Reeds, and then corrects that sighting's post to Dam, as for a partner's note. The form for his next report now has Dam.

### Bug 2: a typed time is replaced by the present one, after a look at another tab
**Input.** At 09:00 Ann reports 30 Teal at the Reeds. Bo begins to enter a note from earlier, and types 08:00 under Time. He looks at Results and comes back to Sightings, where Time still has 08:00. He chooses Hide, types Teal and 30, and presses Report.

**Right answer.** His Teal are saved at 08:00, and there are at least 30, as happens if he doesn't look at Results. NOTES.md says that the time follows the clock only until the watcher types one, and that "A report comes back with the time that it had".

**What it did.** Time changed to 09:00 when he chose the post. His Teal were saved at 09:00, and the results said at least 60.

It also happens if he types 08:00 and "Teel", checks the spelling in Results, comes back a minute later, presses "Continue here", and erases the name to type it again. That was saved at 09:01. Reloading in place of looking at Results loses the time too, once the species and the number are erased.

### For the owner to decide
These were all seen. They may be deliberate, or README.md or NOTES.md allows them, but each could hurt a user.
- **Closing checks only the totals.** While Ann was being asked to confirm, Bo changed his 1 Smew to 1 Dodo. The count closed, for good, with a Dodo that she hadn't been asked about.
- **Swapping two posts' names moves the watchers.** It's allowed until either has a sighting. Bo had chosen Hide and typed a report when Ann swapped Hide and Reeds, and it was saved from Reeds.
- **One place under two names is added twice.** With Hide renamed North hide and an Old hide added, 30 Teal at each came to 60.
- **Names that overlap are added until the leader rules on them.** "Teal" and "Teal 🦆", with 40 each at one post and minute, are two species and 80 birds. "Teal" with a Cyrillic Т is also a second species, though it looks the same.
- **A phone in another time zone suggests the wrong time,** and it's saved with no warning. One that was set an hour ahead gave a time an hour late.
- **"Set the time to now" stops the clock on an empty report.** Bo typed a time, pressed that at 09:11, and began a report 20 minutes later. It was saved at 09:11.
- **One doubtful report can name a sure row.** 1 "Teal?" and then 40 "Teal" give a row of 40 that's called "Teal?".
- **A question about a ruling vanishes if the name leaves the results.** Ann had typed what Smew counts as when Bo deleted the only Smew. The dialog closed, and nothing was saved. NOTES.md's "is saved even if the name has left the results" holds only once she has pressed Save.
- **Nobody can close a count whose leader's account is disabled,** so its results never become final.
- **A watcher who isn't on the earlier count sees nothing of last time,** and isn't told why. That's the open question in NOTES.md.
- **Pooled males and females aren't added, and last time matches only a row's own name.** Both are as README.md's "Limits" says.

### What else was tried
- A chain of 300 drawn counts, each repeating the last, through the built server against a separate model. They had ties, the day's first and last minutes, 1 to 120 minutes of travel, chained rulings and set-aside sightings, and half were closed. All matched, and were the same after a restart.
- A stranger's calls, a removed watcher, odd ids, and 30 closings that each raced with 12 reports.
- Names in several scripts, the years 0 and 9999, the largest post id, numbers with separators, and formulas as names in the spreadsheet.
- Lost and late replies, no signal, kept drafts, and joining or leaving the earlier count while a repeat's results are open.
- In Chromium, long names and millions of birds at 390 pixels wide, and 10,000 sightings of one species, whose chart took 2 seconds to open.

Data from earlier releases, mail and the account screens weren't tried, apart from joining, signing in and out, and disabling an account.

## 8 January 2027, a second review, at aa4693e
This looked where the review above didn't. One bug was found, in the results screen, and was seen in Chromium against the built server. It hides rows, but changes nothing that's saved. None was found in the server. The code hasn't changed since that review, so its two bugs still stand, and they're worse than this one.

### Bug 3: a list that shrinks to 25 rows hides most of them, with no way to turn the page
**Input.** Ann's count has 26 names, among them Teal and Common Teal, which has the fewest birds. In Results she sets "Rows per page" to 10, goes to page 3, chooses Common Teal, and counts it as Teal.

**Right answer.** She can still reach all 25 species, either in one list or in pages. SPEC.md says that everyone sees each species' best window.

**What it did.** The list kept only the 5 rows of page 3. The page buttons, "Rows per page" and "21–26 of 26" all vanished, so the other 20 species couldn't be seen or chosen, and the 5 looked like the whole list.

"Not counted this time" does the same, and that list shrinks all morning by itself. Last time had 26 species. The repeat has 1 Blackcap, which wasn't among them, and Ann sets that list to 10 rows. Someone then reports Teal, which was. The list showed 10 rows with no sign of the other 15, and no figure on the screen says how many there should be. The ticket says that it gives last time's rows that have no match.

Leaving the screen or reloading brings the rows back. It doesn't happen at the usual 25 rows to a page.

### For the owner to decide
These were all seen, and aren't in the list above.
- **A count can be closed over an unsaved plan.** Ann changed the travel time from 5 minutes to 3 on the Plan tab, and pressed "Close the count" without saving. The question didn't mention her change. It closed for good at 60 Teal, where 3 minutes gives 30.
- **A watcher can get round a ruling by deleting the sighting and reporting it again.** Ann set aside Bo's 3,000 Teal, and he did that. They counted again, and nothing was left as set aside or changed since for the question before closing to mention.
- **A count that was closed by one of the first releases can change its final number.** One that 6f1fc96 closed at 60, from 30 "Teal" and 30 "Teal.", has 30 once this release opens it. README.md warns against skipping releases, but NOTES.md says that such a count "keeps those that it showed then". It only matters if there's data that old.
- **Watchers are told apart only by the names that they chose.** Two who are called Bo look the same in the list from which the leader removes one. The sightings of one who is called "You" are listed as "You" on the leader's screen.
- **On a slow signal, the next report can't be typed until the last is saved.** Bo typed Coot, and then 4 under "How many", while a report took 4 seconds. Coot was dropped, with a notice, and the 4 ended up under Species. With no signal, the report gave up with a message, and wasn't sent when the signal came back.
- **The question before deleting a sighting closes if another's report pushes that row onto the next page.** A notice says so, and nothing is deleted.
- **Look-alike posts from an early release are still added together,** as NOTES.md says. 9 Wren at each of "Hide" and "Hide." came to 18, and the count could be closed so.

### What else was tried
- Data from five earlier builds: slow/other_versions.py, and two older ones with names and posts that are now refused. It all opened, and the older ones' counts could be vetted, closed and repeated.
- Inviting, withdrawing, disabling, resetting a password, staff acting on an admin, a taken ADMIN_EMAIL, and a list of 136 people.
- Mail through a local relay, with refused, deferred and slow addresses among good ones. A count's link doesn't reach the log.
- A store that was cut short, damaged, reached through a link or already in use, and DATA_THERE with none. Each worked, warned or refused to start.
- In Chromium: a session that ends during a report, a second person on the same device, a server that's killed under an open screen, leaving while a report is sent, a plan that's edited in two tabs, closing under an open correction, the filters with odd names, 30 posts on a phone, and typing in a count of 10,000 sightings.
- 39 pairs of names that differ in accents, signs or script.

Backups and the Dockerfile weren't tried, since this copy of Stet lacks the tool that `stet deploy` needs. `stet release` passed, but couldn't do `--verify` for a like reason. Mail over TLS or with a login wasn't tried.
