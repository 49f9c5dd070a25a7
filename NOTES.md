# Notes

## Open questions
The brief leaves these open. Each says what the app does today.

- **What of a removed watcher's wrong number?** It stands, since only they could mend it, and they're no longer on the count.
- **Does a doubtful sighting count?** Yes. "Teal?" is counted as Teal, since as a species of its own it would put one flock in the headline twice. It could be refused instead.
- **What about names that overlap?** "Teal", "Eurasian Teal", "Teal (female)" and "duck sp." are four species, so the headline can count one flock four times. Ruling that out would take a fixed list of species, or a way for the leader to merge names.

## Rules that always hold
### Who may see and do what
- A visitor can only sign in, create an account or reset a password.
- Anyone with an account can start a count, which they then lead, or join one whose link they have.
- Only the people on a count see its plan, its watchers, its sightings and its results. They're the brief's "everyone", and all see the same results.
- A watcher reports sightings in their own name, and can edit or delete only their own. The leader is a watcher too, and never edits another's sighting.
- Only the leader changes the plan, sees or replaces the link, removes a watcher, or closes or deletes the count. A count's leader never changes.
- Staff and admins look after accounts. That gives them no way into a count.

### Counting
- A window is always shorter than the travel time. Two sightings that are the travel time apart, or more, are never added together.
- Two reports from one post in one window are never added together. Only the largest counts.
- A species' number is the highest total of any window, and the earliest window wins a tie. Windows start at every minute, so with 5 minutes of travel, a lone sighting at 07:10 gets 07:06–07:10.
- If the reports and the travel time are true, and each species goes by one name, the app never claims more birds than were there.

### What's saved
- Once a count is closed, no sighting in it is added, edited or deleted, and its plan stays as it was. It's never reopened.
- A closed count shows the results that it was closed with, for good, even if a later version compares names or counts birds differently. Those are the totals that the leader confirmed, the species with their spelling and order, and each one's number, raw total, best window and charted reports. An open count always follows the current rules.
- A count that was closed before results were saved keeps those that it showed then. They're saved as the server starts.
- Every sighting is from one of its count's posts, within its count's hours. So the leader can't remove a post that has sightings, cut the hours short of one, or delete a count that has any.
- No series of changes to the plan passes a name to or from a post that has sightings. Within a count, a name belongs to the post that last had it, even after that post is renamed or removed. A save that gives it to another post while either has sightings is refused whole, and the refusal says which name.
- A post can always keep its name, take back one that belongs to it, or take one that's new to the count. A count that was saved before names were remembered, or that repeats another, starts with just its present names.
- No two posts in a count have the same name. The name of a post or a species has more in it than punctuation and invisible characters.

## Other rules that you'd notice
- Times are whole minutes on the park's 24-hour clock, and a count stays within one day. Its first and last minutes are both part of it.
- A count has no time zone. A phone that's set to another zone suggests the wrong time, and on the night that the clocks go back, the repeated hour is taken as one.
- Nothing depends on today's date. A count can be written up from notebooks days later, and stays open until the leader closes it. The leader may correct the date of an open count.
- Nobody else can close a count or take it over, even if its leader's account is disabled. Nor can a watcher leave a count by themselves.
- Names of species and posts are compared without case, accents, spaces, punctuation or invisible characters, though a point inside a number counts, as in "Km 1.5". Wide and narrow forms of a letter are the same. The results spell a species as its first report does.
- Look-alike posts that are already saved, such as "Hide" and "Hide.", stay two posts, whose reports are added together. The count can be closed, but its plan can't be saved again until one is renamed. The name then belongs to the one that kept it, or to both if neither did.
- A count has 1 to 30 posts and a travel time of 1 to 120 minutes. A sighting is of 1 to 1,000,000 birds. There's no limit on sightings or counts.
- During the count, a report's time follows the device's clock until the watcher types a species, a number or a time. It follows again if they erase the report, unless they typed the time. Their post stays until they choose another.
- An unsent report or plan stays on the device until it's sent or discarded, or its writer signs out. A report comes back with the time that it had.
- A watcher may report from any post, as when they type in a partner's notes.
- If a post's largest number was reported twice in a window, the earlier report is shown as the one that counts.
- A closed count's best windows are saved, but the chart's outline and any other window that you slide to are worked out from its saved reports by the current rules.
- A closed count's link still works, so that the leader can share the results.
- Removing a watcher replaces the link, so that they can't come back by the old one. Their sightings stay.
- Closing is refused if the totals change while the leader is being asked to confirm it. They can then try again.
