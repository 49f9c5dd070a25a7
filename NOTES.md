# Notes

## Rules that always hold
### Who may see and do what
- A visitor can only sign in, create an account or reset a password. Anyone with an account can start a count, which they then lead, or join one whose link they have.
- Only the people on a count see its plan, its watchers, its sightings, its rulings and its results, and they all see the same results. Being staff or an admin is no way in. Last time's numbers, title and date are the earlier count's, so anyone who isn't on both counts sees just what they would if it had been deleted.
- A watcher reports sightings in their own name, and can edit or delete only their own. The leader is a watcher too, and never edits another's sighting.
- Only the leader changes the plan, sees or replaces the link, removes a watcher, makes or undoes a ruling, or closes or deletes the count. A count's leader never changes.

### Counting
- Two sightings that are the travel time apart, or more, are never added together. Nor are two from one post, of which only the largest in a window counts.
- A species' number is the highest total of any window, and the earliest window wins a tie. Windows start at every minute, so with 5 minutes of travel, a lone sighting at 07:10 gets 07:06–07:10.
- If the reports and the travel time are true, and each species goes by one name once the leader's rulings are applied, the app never claims more birds than were there.

### Rulings
- A ruling never changes what a watcher reported. No set of them makes "At least" higher than it would be with none, and undoing them all gives exactly the unvetted results.
- A name has one ruling at most, which stays even if its sightings are all deleted or set aside.
- A name that counts as another is pooled with it as one species, later sightings included. Rulings chain, and undoing one leaves the others. One that would lead a name back to itself is refused.
- An unidentified name keeps its own row, after the species, and takes in any names that count as it. It's left out of the totals "At least" and "Species", but stays in "Raw total" and "Sightings".
- The results are as if a set-aside sighting had never been reported, but say how many there are. It stays in the list with its reason until the leader puts it back, or its watcher deletes it. If they correct it, it's marked as changed since.
- Setting a sighting aside or putting it back is refused if it has changed since the leader's screen showed it, even if it was then changed back. Saving it just as it was isn't a change.

### Closing
- Closing fixes a count for good. It's never reopened, and its plan, sightings, rulings and results never change, even if a later version compares names or counts birds differently. Its results are the totals that the leader confirmed, and the rows in their order, each with its spelling, other names, number, raw total, best window and charted reports. Only the chart's outline, any other window that you slide to, and last time's numbers are still worked out, by the current rules.
- A count that was closed before results were saved has them worked out once, as the server starts, and then keeps those. Names are compared as they are today, and each row is spelled as its first report is. So they may not be the results that it showed: 30 "Teal" and 30 "Teal." that the first releases closed at 60 now give 30.
- A count never closes over a change to its plan that's unsaved on the device that closes it, in any of the browser's tabs, even one that couldn't be saved as it stands. The leader first has to save it, type it back as it was, or press "Discard the change", which discards it in every tab. The plan can't be edited while a closing is on its way.

### Last time
- Only someone who is on a count can repeat it, by "Start another like this". The new count remembers which it repeats, for good, even if its plan is changed. Last time is that count, whatever its date, and never one before it. A count that was started afresh, or before repeats were remembered, has none.
- Any number that's given for last time is the one that the earlier count's own results have, so it moves while that count is open. It has no part in either count's own numbers, and never stops a closing.

### Posts and names
- Every sighting, even one that's set aside, is from one of its count's posts, within its count's hours. So the leader can't remove a post that has sightings, cut the hours short of one, or delete a count that has any.
- No two posts in a count have the same name. The name of a post or a species has more in it than punctuation and invisible characters.
- Within a count, a name belongs to the post that last had it, even after that post is renamed or removed. A save that gives it to another post while either has sightings is refused whole, and the refusal says which name. A post can always keep its name, take back one that belongs to it, or take one that's new to the count.

### On the page
- A watcher's next report has the post and the time that they meant. Editing or deleting a sighting, or visiting another screen, never changes its post or a typed time.
  - **The post** is the one that they last chose in that count on that device, until they sign out. If they haven't chosen, it starts as their latest report's when the device first shows the form, and then stays. If the leader removes it, Post is blank. The message after a report names its post.
  - **The time** follows the device's clock during the count, until they type a species, a number or a time, and is blank at other times. It follows again if they erase the report, unless they typed it. A typed time stays until its report is sent or discarded, or they press "Set the time to now", which gives it that minute as if none had been typed.
  - **An unsent report** comes back with the post and the time that it had, and may wait for "Continue here" if it has a species or a number. Taking it up isn't choosing its post, and one that's begun beside it has a time of its own.
- Every row of every list can be reached. However a list grows or shrinks, it shows all of its rows, or says how many there are and has buttons for its pages.

## Other rules that you'd notice
- Times are whole minutes on the park's 24-hour clock, and a count stays within one day. Its first and last minutes are both part of it.
- A count stays open until the leader closes it, so it can be written up from notebooks days later. The leader may correct its date until then.
- A watcher may report from any post, as when they type in a partner's notes.
- An unsent report or plan stays on the device until it's sent or discarded, or its writer signs out.
- Names of species and posts are compared without case, accents, spaces, punctuation or invisible characters, though a point inside a number counts, as in "Km 1.5". Wide and narrow forms of a letter are the same.
- A row's possible spellings are those of its own counted reports, and then those that the leader typed in rulings that still stand, each earliest first. It takes the first that has no question mark, or the very first if they all have one. Its other names are spelled and ordered as they were first reported, among the sightings that count.
- A name with a question mark, such as "Teal?", counts as Teal until the sighting is set aside. Such sightings are listed with the rulings, as are those with other scripts' question marks, such as "？" and "¿".
- If a post's largest number was reported twice in a window, the earlier report is shown as the one that counts.
- A ruling on a name that has been sent is saved even if the name has just left the results. Undoing it is refused once it has been undone, so a stale screen can't undo a newer one.
- Closing is refused if the totals change while the leader is being asked to confirm it, or the number of sightings that have a question mark, are set aside or have changed since. They can then try again.
- A closed count's link still works, so that the leader can share its results, or let a repeat's watchers see last time's.
- Removing a watcher replaces the link, so that they can't come back by the old one. Their sightings stay.
- A repeat starts with no rulings. Like a count that was saved before posts' names were remembered, it starts with just its present names.
- Rows are matched with last time's by the current rules for names, even in closed counts. If two of last time's rows are now one name, the first gives the number, and they're never added together. "Not counted this time" is left out when it has no rows.
- A plan with look-alike posts that an early release saved, such as "Hide" and "Hide.", can't be saved again until one is renamed, though its count can be closed. The name then belongs to the one that kept it, or to both if neither did.
