# Reviews

## January 9, 2027, at 3fb9fa2

I found no clear bug. The cases below could hurt a user, so they're for the owner to decide.

### What I tried
- The built server, over HTTP: a visitor and a tester making a keeper's calls, 16 clashing bookings at once, a booking repeated after a kill and a restart, holidays in the years 1 and 9999, and both sides of the 28-day and one-year limits. With 200 devices and 4,225 open bookings, the slowest call that I timed took half a second.
- Pages and scenes: odd patch names and versions in links, searches and bookings, bad addresses, forms sent twice or from a stale page, inviting someone who has an account, control characters in a mailed note, and 128 holidays. I also looked at the calendar and the holidays in Chromium, at desktop and phone widths.
- The gaps that README.md and NOTES.md name around holidays, approval, overdue loans and rewording.

### For the owner to decide, worst first
I saw each of these. They start on Monday, March 1, 2027, in the tests' lab. Kim is the keeper. L1 and L2 are on V1, L3 is on V2, and offices run both. Restoring takes two working days, unless the case says one.

1. **A device can still go out with no working day to restore it.** Restoring takes one day. Ann has L1 for March 1 to 2, and Bo books it for March 4 to 5. Kim adds a holiday on March 3, and checks L1 in on March 2.
   - Expected: L1 gets a working day, or at least Bo and the desk are warned. This is the very harm that the holidays were added to stop.
   - Seen: at check-in, it leaves the list of periods that were cut short. The desk says to restore it "By Mar 3", which is the holiday. Bo has no warning or message, and L1 is checked out to Bo on March 4. This is the open question in NOTES.md.
2. **Moving the next booking doesn't protect the device.** As in 1, but before the check-in, Kim moves Bo's booking to L2, as the Holidays page advises.
   - Expected: L1 is held through March 4, since that's why Bo was moved.
   - Seen: the search offers L1 for March 4. Cy books it, and is confirmed with no warning. L1 again has no working day. NOTES.md says that those days aren't held.
3. **A holiday that's added after check-in counts as a restoring day.** Restoring takes one day. Kim checks L1 in on March 2, and then adds a holiday on March 3. Only then does Bo book L1 for March 4.
   - Expected: Bo is refused, or Kim is told, since nobody will have restored L1.
   - Seen: L1 isn't listed as cut short, and Bo books and collects it. The ticket and NOTES.md both leave this case out of the recount.
4. **A booking that was cut short refuses changes that take no more days.** NOTES.md doesn't mention this. Ann has L1 for March 1 to 3, and Bo books it for March 8. Kim adds holidays on March 4 and 5. Ann brings her return date forward to March 2.
   - Expected: it's accepted, since it leaves more time for restoring than she has now.
   - Seen: "L1 is booked from Mon, Mar 8, which leaves too little time to restore it."
   - Likewise, Ann books L1 for March 8 to 9, Bo books it for March 12, and Kim adds March 10. On the same days, Ann can't change her patch, or make a permanent one reversible. If L1 is then recorded on V2, Bo is offered "Keep it on V2", and Ann isn't.
5. **Someone who relies on a patch that has come to need approval hears late.** Ann's permanent patch of L1 to V3, for March 2 to 5, is confirmed. Bo books L1 on V3 for March 10. L2 then goes into repair, so Ann's patch needs approval, and nobody gives it.
   - Expected: Bo is warned while there's most time to find another device.
   - Seen: Bo has no warning or message until March 6, when Ann's days have gone by. NOTES.md says so.
6. **A device that's long overdue, or is being patched for good, looks available.** L1 was due back on March 1, and is still out on March 22.
   - Expected: a tester who books it is told that it's three weeks late, and the keeper's figures don't rely on it.
   - Seen: the search says "Free" for March 25, and the quote has no warning. Inventory says that V1 is "Covered" by L1 and L2. It also counts L1 for V1 three days into a permanent patch, when the calendar and the search say V3.
7. **A keeper's words are shown as the borrower's.** Ann records Failed on March 1, and returns L1. Kim rewords the note on March 4.
   - Expected: the patch's page shows that Kim wrote those words.
   - Seen: it shows Kim's note with "Mon, Mar 1, 2027 by ann". NOTES.md says that a failure keeps who recorded it.
8. **A search that's out of range answers for other days, without saying so.** Search from January 1, 2029.
   - Expected: it says that bookings only go a year ahead.
   - Seen: the results are for "Feb 29", with no year, while the field keeps the date that was typed. A search for 40 days is answered for 28.
