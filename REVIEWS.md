# Reviews

## January 9, 2027, at 3fb9fa2

I found no clear bug. The cases below could hurt a user, so they're for the owner to decide.

### What I tried
- The built server, over HTTP: a visitor and a tester making a keeper's calls, 16 clashing bookings at once, a booking repeated after a kill and a restart, holidays in the years 1 and 9999, and both sides of the 28-day and one-year limits. With 200 devices and 4,225 open bookings, the slowest call that I timed took half a second.
- Pages and scenes: odd patch names and versions in links, searches and bookings, bad addresses, forms sent twice or from a stale page, inviting someone who has an account, control characters in a mailed note, and 128 holidays. I also looked at the calendar and the holidays in Chromium, at desktop and phone widths.
- The gaps that README.md and NOTES.md name around holidays, approval, overdue loans and rewording.

### For the owner to decide, worst first
I saw each of these. They start on Monday, March 1, 2027, in the tests' lab. Kim is the keeper. L1 and L2 are on V1, L3 is on V2, and offices run both. Restoring takes two working days, unless the case says one.

1. **A device can still go out with no working day to restore it.** Restoring takes one day. Ann has L1 for March 1 to 2, and Bo books it for March 4 to 5. Kim adds a holiday on March 3, and checks L1 in on March 2.
   - Expected: L1 gets a working day, or at least Bo and the desk are warned. This is the very harm that the holidays were added to stop.
   - Seen: at check-in, it leaves the list of periods that were cut short. The desk says to restore it "By Mar 3", which is the holiday. Bo has no warning or message, and L1 is checked out to Bo on March 4. This is the open question in NOTES.md.
2. **Moving the next booking doesn't protect the device.** As in 1, but before the check-in, Kim moves Bo's booking to L2, as the Holidays page advises.
   - Expected: L1 is held through March 4, since that's why Bo was moved.
   - Seen: the search offers L1 for March 4. Cy books it, and is confirmed with no warning. L1 again has no working day. NOTES.md says that those days aren't held.
3. **A holiday that's added after check-in counts as a restoring day.** Restoring takes one day. Kim checks L1 in on March 2, and then adds a holiday on March 3. Only then does Bo book L1 for March 4.
   - Expected: Bo is refused, or Kim is told, since nobody will have restored L1.
   - Seen: L1 isn't listed as cut short, and Bo books and collects it. The ticket and NOTES.md both leave this case out of the recount.
4. **A booking that was cut short refuses changes that take no more days.** NOTES.md doesn't mention this. Ann has L1 for March 1 to 3, and Bo books it for March 8. Kim adds holidays on March 4 and 5. Ann brings her return date forward to March 2.
   - Expected: it's accepted, since it leaves more time for restoring than she has now.
   - Seen: "L1 is booked from Mon, Mar 8, which leaves too little time to restore it."
   - Likewise, Ann books L1 for March 8 to 9, Bo books it for March 12, and Kim adds March 10. On the same days, Ann can't change her patch, or make a permanent one reversible. If L1 is then recorded on V2, Bo is offered "Keep it on V2", and Ann isn't.
5. **Someone who relies on a patch that has come to need approval hears late.** Ann's permanent patch of L1 to V3, for March 2 to 5, is confirmed. Bo books L1 on V3 for March 10. L2 then goes into repair, so Ann's patch needs approval, and nobody gives it.
   - Expected: Bo is warned while there's most time to find another device.
   - Seen: Bo has no warning or message until March 6, when Ann's days have gone by. NOTES.md says so.
6. **A device that's long overdue, or is being patched for good, looks available.** L1 was due back on March 1, and is still out on March 22.
   - Expected: a tester who books it is told that it's three weeks late, and the keeper's figures don't rely on it.
   - Seen: the search says "Free" for March 25, and the quote has no warning. Inventory says that V1 is "Covered" by L1 and L2. It also counts L1 for V1 three days into a permanent patch, when the calendar and the search say V3.
7. **A keeper's words are shown as the borrower's.** Ann records Failed on March 1, and returns L1. Kim rewords the note on March 4.
   - Expected: the patch's page shows that Kim wrote those words.
   - Seen: it shows Kim's note with "Mon, Mar 1, 2027 by ann". NOTES.md says that a failure keeps who recorded it.
8. **A search that's out of range answers for other days, without saying so.** Search from January 1, 2029.
   - Expected: it says that bookings only go a year ahead.
   - Seen: the results are for "Feb 29", with no year, while the field keeps the date that was typed. A search for 40 days is answered for 28.

## January 9, 2027, at 35906ad

I found one bug, and looked where the review above didn't.

### The bug
**"Find a device", the first link in the menu, doesn't work.**
- Input: sign in as anyone, open any page with the menu, such as Your bookings, and click "Find a device".
- Right answer: the search opens, as each other link in the menu opens its page. The search is where SPEC.md has a tester start.
- Seen: with the built server in Chromium, the page stays as it was, and nothing says why. The browser's console has "this link has data that doesn't fit in its address, such as an empty part of its path". It's the same on all nine pages that I tried, as a tester or an admin, and Enter doesn't work either. In a scene, `ann.open_tab("/bookings").click("Find a device")` panics with those words. The site's title, in the black bar, still leads to the search.

### What I tried
- The built server in Chromium, with a mouse and a keyboard: every address that the links lead to (123), double clicks on Check out, Remove and the People page's buttons, a reload in the middle of a form, typed dates, the office counts, and approving or changing a booking while someone else acts. No other link lacks an address, and nine pages fit a phone's width.
- Mail through a relay that refused one address, put off another and then went down, with a restart meanwhile. All but the refused mail arrived, once each.
- Data saved by the builds at a327119 and 71ddf54, opened by this one. Its bookings, histories, results and messages were kept.
- 40 devices with 10,000 canceled bookings and 400 permanent patches to come. The slowest call that I timed took 1.4 seconds.
- A desk left open overnight, a reset link used after its account was disabled, a page's HTML fetched by a visitor, and bookings whose days run out through no fault of their borrowers.

### For the owner to decide, worst first
I saw each of these. They start on Monday, March 1, 2027, in the same lab as above.

1. **A patch stays Ready after it fails on a version that was left out.** Rollup passes on V1. Kim leaves V2 out, with "no device free". Bo then collects L3, and records Failed.
   - Expected: Kim is told, or the patch's status shows it, since offices run V2 and the reason was given before the failure.
   - Seen: Rollup is still Ready, V2 still says "Left out", and Kim gets no message. The failure is among the patch's results. NOTES.md allows this.
2. **A booking that an overdue loan outlasts loses its warning, and blocks that loan's extension.** Ann has L1 for March 1 to 2, and keeps it. Bo has it booked for March 5, and is warned and offered a substitute. It's now March 15.
   - Expected: Bo is still offered a substitute, and Ann can extend to March 17, since no day to come is booked.
   - Seen: Bo's booking says "Not collected", with no warning or substitute, though his message says to open it for one. Ann is refused with "L1 is booked for Mar 5, and held for restoring through Tue, Mar 9." A booking whose device was on the wrong version also ends as "Not collected", with no offer.
3. **A late return can leave a booking almost nothing, with no substitute.** Ann has L1 for March 1 to 2, and Bo books it for March 5 to 13. Kim checks it in on March 10.
   - Expected: Bo is offered L2, which is free, since he has lost eight of his nine days.
   - Seen: he gets the message "Start moved to Sat, Mar 13 by a late return". His booking is Confirmed for that Saturday alone, with no warning or substitute. NOTES.md only offers one if no day is left.
4. **The pages can't move a booking to another device unless it has a warning.** Ann has L1 for March 1 to 2, Bo books it for March 5, and Kim adds a holiday on March 3. The Holidays page tells her to move the next booking.
   - Expected: she can put Bo on L2, which is free that day.
   - Seen: Bo's booking offers no substitute, and "Change booking" has no choice of device. She can only change his days, or cancel it and have him book again.
5. **A request that no keeper answers runs out in silence.** Ann books L3 for a permanent patch on March 2 to 3, which needs approval. Nobody decides.
   - Expected: Ann is told that it ran out unapproved.
   - Seen: on March 4 it says "Not collected", as if she hadn't come. Neither she nor Kim has had any message about it.
