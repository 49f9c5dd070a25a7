# Notes

## Open questions
None.

## Rules that always hold
### Who may see and do what
- A visitor can only sign in, create an account or reset a password.
- Anyone with an account can start a count, which they then lead, or join one whose link they have.
- Only the people on a count see its plan, its watchers, its sightings, its rulings and its results. They're the brief's "everyone", and all see the same results.
- A watcher reports sightings in their own name, and can edit or delete only their own. The leader is a watcher too, and never edits another's sighting.
- Only the leader changes the plan, sees or replaces the link, removes a watcher, or closes or deletes the count. A count's leader never changes.
- Only the leader of an open count makes or undoes a ruling. A ruling never changes what a watcher reported.
- Staff and admins look after accounts. That gives them no way into a count.

### Counting
- A window is always shorter than the travel time. Two sightings that are the travel time apart, or more, are never added together.
- Two reports from one post in one window are never added together. Only the largest counts.
- A species' number is the highest total of any window, and the earliest window wins a tie. Windows start at every minute, so with 5 minutes of travel, a lone sighting at 07:10 gets 07:06–07:10.
- If the reports and the travel time are true, and each species goes by one name once the leader's rulings are applied, the app never claims more birds than were there.

### Rulings
- No set of rulings makes "At least" higher than it would be with none, and undoing them all gives exactly the unvetted results.
- A name that counts as another is pooled with it as one species, later sightings included. Rulings chain, and undoing one leaves the others. One that would lead a name back to itself is refused.
- A name has one ruling at most. It stays even if the name's sightings are all deleted or set aside.
- An unidentified name keeps its own row, after the species, and takes in any names that count as it. It's left out of the totals "At least" and "Species", but stays in "Raw total" and "Sightings".
- The results are as if a set-aside sighting had never been reported, but say how many there are. It stays in the list with its reason, of 1 to 200 characters, and still limits changes to the plan and stops the count from being deleted.
- Setting a sighting aside or putting it back is refused if it has changed since the leader's screen showed it.
- Its watcher can still delete it, and its ruling goes with it. If they correct it, it stays aside, marked as changed since, until the leader puts it back.

### Last time
- A count that's started by "Start another like this" remembers which count it repeats, for good, even if its plan is changed. Only someone who is on a count can repeat it.
- Last time's numbers, title and date are the earlier count's, so only people who are on both counts see them. Anyone else sees just what they would if it had been deleted, as the owner has settled. Its leader can let them in with its link, which works even once it's closed.
- Any number that's given for last time is the one that the earlier count's own results have, with its own plan and rulings. So they move while it's open.
- Repeating a count changes none of either count's own numbers. Last time's are no part of a count's results, so closing it doesn't fix them, and isn't refused because they've moved.

### On the page
- Editing or deleting a sighting, or visiting another screen, never changes the post or the typed time of a watcher's next report.
- A count never closes over a change to its plan that's unsaved on the device that closes it. Closing is refused, from any of its tabs, until the leader saves or discards the change on the Plan tab.
- Every row of every list can be reached. However a list grows or shrinks, it shows all of its rows, or says how many there are and has buttons for its pages.

### What's saved
- Once a count is closed, no sighting in it is added, edited or deleted, and its plan and its rulings stay as they were. It's never reopened.
- A closed count shows the results that it was closed with, for good, even if a later version compares names or counts birds differently. Those are the totals that the leader confirmed, the species and unidentified names with their spelling and order, and each one's other names, number, raw total, best window and charted reports. An open count always follows the current rules.
- A count that was closed before results were saved keeps those that it showed then, with each row spelled as its first report is. They're saved as the server starts.
- Every sighting is from one of its count's posts, within its count's hours. So the leader can't remove a post that has sightings, cut the hours short of one, or delete a count that has any.
- No series of changes to the plan passes a name to or from a post that has sightings. Within a count, a name belongs to the post that last had it, even after that post is renamed or removed. A save that gives it to another post while either has sightings is refused whole, and the refusal says which name.
- A post can always keep its name, take back one that belongs to it, or take one that's new to the count. A count that was saved before names were remembered, or that repeats another, starts with just its present names.
- No two posts in a count have the same name. The name of a post or a species has more in it than punctuation and invisible characters.

## Other rules that you'd notice
- Times are whole minutes on the park's 24-hour clock, and a count stays within one day. Its first and last minutes are both part of it.
- A count has no time zone. A phone that's set to another zone suggests the wrong time, and on the night that the clocks go back, the repeated hour is taken as one.
- Nothing depends on today's date. A count can be written up from notebooks days later, and stays open until the leader closes it. The leader may correct the date of an open count.
- Nobody else can close a count or take it over, even if its leader's account is disabled. Nor can a watcher leave a count by themselves.
- Names of species and posts are compared without case, accents, spaces, punctuation or invisible characters, though a point inside a number counts, as in "Km 1.5". Wide and narrow forms of a letter are the same.
- A row's possible spellings are those of its own counted reports, and then those that the leader typed in rulings that still stand, each earliest first. It takes the first that has no question mark, or the very first if they all have one. Its other names are spelled and ordered as they were first reported, among the sightings that count.
- A name with a question mark, such as "Teal?", counts as Teal until the sighting is set aside. Such sightings are listed with the rulings. Other scripts' question marks, such as "？" and "¿", are listed too.
- A ruling on a name is saved even if the name has left the results since the leader picked it. Undoing it is refused once it has been undone, so a stale screen can't undo a newer one.
- A sighting that's corrected and then changed back has still changed. Saving it just as it was isn't a change.
- A count that repeats another starts with no rulings. Starting it is refused if the other has just been deleted, or if you've just been removed from it.
- Last time is the count that was repeated, whatever its date, and never one before that. A count that was started afresh, or before repeats were remembered, has none.
- Rows are matched with last time's by the current rules for names, even in closed counts. If a count that another version closed has two rows that are now one name, the first gives last time's number, and they're never added together.
- "Not counted this time" is left out when it has no rows.
- Look-alike posts that are already saved, such as "Hide" and "Hide.", stay two posts, whose reports are added together. The count can be closed, but its plan can't be saved again until one is renamed. The name then belongs to the one that kept it, or to both if neither did.
- A count has 1 to 30 posts and a travel time of 1 to 120 minutes. A sighting is of 1 to 1,000,000 birds. There's no limit on sightings, rulings or counts.
- During the count, a report's time follows the device's clock until the watcher types a species, a number or a time. It follows again if they erase the report, unless they typed the time.
- A typed time stays until its report is sent or discarded, or the watcher types another or presses "Set the time to now". After that button it's as if none had been typed: the time follows the clock while the report is empty, and otherwise stays at that minute.
- A watcher's post in each count stays on that device until they choose another, or sign out. If they haven't chosen, it starts as their latest report's when the device first shows the form, and then stays too. If the leader removes it, Post is blank. The message after a report names its post.
- An unsent report or plan stays on the device until it's sent or discarded, or its writer signs out. A report comes back with the post and the time that it had. Taking it up isn't choosing that post, so the next report is from the watcher's own again.
- A kept report that has a species or a number may wait for "Continue here". One that's begun beside it is another report, with a time of its own.
- A watcher may report from any post, as when they type in a partner's notes.
- If a post's largest number was reported twice in a window, the earlier report is shown as the one that counts.
- A closed count's best windows are saved, but the chart's outline and any other window that you slide to are worked out from its saved reports by the current rules.
- A closed count's link still works, so that the leader can share the results.
- Removing a watcher replaces the link, so that they can't come back by the old one. Their sightings stay.
- Closing is refused if the totals change while the leader is being asked to confirm it, or the number of sightings that have a question mark, are set aside or have changed since. They can then try again.
- An unsaved change to a plan stops the closing even if it's in another of the browser's tabs, or couldn't be saved as it stands. One that's been typed back as it was doesn't. "Discard the change" discards those in all of the browser's tabs, and the plan can't be edited while a closing is on its way.
