# Notes

README.md explains the words used here, such as upcoming, spoil, in service, stands and Ready.

## Rules that must always hold
Who may see and do what:
- A visitor sees nothing but the forms for signing in.
- Everyone who is signed in sees every device, calendar, booking, result and patch, and can book a device. Nobody reads anyone else's messages.
- A tester changes or cancels only their own bookings, records only their own loans' results, and can't book in someone else's name. A keeper can change or cancel anyone's booking, and record any loan's result.
- Only a keeper checks a device out or in, records its state, approves or declines a patch, changes the inventory or the holidays, leaves a version out of a patch's rollout or puts it back, or sees how many office machines run a version, or any total of them. A tester can tell only that some do.
- An admin is a keeper who can also give out roles.
- Every link in the menu opens its page.

Bookings:
- A device's loans and restore periods never overlap, even when two people book at once.
- Every loan is followed by time for restoring the device. A new booking gets its model's full number of working days for that, and no listed holiday is counted among them.
- Where a holiday has cut a restore period short, nobody newly books a day that it needs, and whoever is waiting to collect on such a day is warned.
- A device is never checked out to two people, to someone whose account is disabled, or while it's recorded as being on a different version from the one that was booked.
- A device that's back on time costs nobody else a day.
- A permanent patch needs a keeper's approval whenever it would spoil a later booking, or use up the last device that matches a version still in service. An overdue device is never a match.
- A tester is always told when their confirmed patch comes to need approval.
- When a device won't be on the version that someone booked, they're warned and offered substitutes.
- A booking is never erased, and one that has ended never changes.

Results:
- Only a collected loan has a result, and each recording goes in its history.
- Results never change or block a booking, or change what needs approval.
- A patch is never shown as Ready unless every version that it needs has a pass from a loan collected on that version, and no failure that stands.
- Rewording a returned loan's failure never changes whether a patch is Ready.

## Other rules that a user would notice
Booking:
- Loans are in whole days. One lasts up to 28 days, and starts between today and a year from now. A tester may have any number.
- Each model takes 1 to 5 working days to restore. A loan may start, end or run on a weekend or a holiday.
- A booking is for the version that the device is expected to be on at its start, and its patch has to install a different one. If that version changes while the tester is checking their answers, the booking is refused.
- The page where a tester checks their answers shows any warning that the booking would have, whether it's new or changed, and lets them confirm anyway.
- Versions and asset tags are saved in capitals, without stray spaces, so "24h2" is "24H2".
- Once a device is collected, only the return date can change.

Holidays:
- They're listed by date. Each has a date that isn't already listed, and a name of up to 60 characters that isn't blank. Every device's calendar shows the name.
- One can only be added or removed before its day. Removing it is refused if it has changed since the page showed it.
- When one is added, each booking that's upcoming or on loan, and whose restore period includes that day, has the period counted again, by the number of days that its model now takes. It never gets shorter. If it gets longer, the history says so and names the holiday. The booking keeps its approval, and its borrower gets no message.
- For an overdue loan, that's the period after its return date. The further days that it would need skip the holiday too, with no entry in its history, and whoever they reach is warned at once.

Short restore periods:
- A period that a holiday would take into the device's next booking is cut short on the day before. Its history says so.
- A short period still needs its model's working days, by the holidays that are listed now, even after check-in, though then never more days than the model took at check-in. It needs no more once none of those days is a holiday, once the device has gone out again, or if its own booking is canceled, loses its place or ends uncollected.
- A booking that's in the way of those days keeps its own, and can be collected. It has the warning "L1 may not be restored in time, because of a holiday.", unless it has any other. That lasts until it's collected, or the first day on which it could still be collected isn't needed. The short period is listed beside the holidays for as long.
- The shortage is no reason to refuse a change to either booking that keeps the device, starts no earlier and ends no later. That includes "Keep it on" another version.
- A short period takes the days that it needs as soon as they come free, for any reason, including such a change or its own check-in. The search, calendars, substitutes and desk all show them as restoring days, though once its loan is checked in, the booking's own page shows the period as it was then.
- Removing a holiday or changing a model's restore time takes away no day that any restore period holds, even one that came free. If a booking with such days is still open, its history then says that it keeps them.

Expected versions:
- The borrower rolls a reversible patch back, before they return the device. One that comes back still patched is on an unexpected version, until a keeper records that it's been put right.
- A device is expected to stay on its last recorded version until a confirmed permanent patch changes it. A booking that's waiting for approval holds its days, but doesn't change what's expected. Nor does one that was never collected.
- During a loan, the calendar shows the version that the patch installs. The day of check-in says "Returned", with the version last recorded that day.
- A confirmed permanent patch is stuck if its device won't be on the version that it needs, or an overdue loan has reached its last day. It still counts toward what the search and the calendar expect, since a keeper may put that right. But a later borrower who wouldn't get their version without it is warned.

Approval:
- The bookings that a patch can spoil include the tester's own, and those waiting for approval.
- Another device only counts as a match if it's working, is expected on that version when the loan starts, and isn't booked to leave that version later, unless a keeper has approved its leaving as the last one. It doesn't count while its loan is overdue, whichever version it's due back on, or while a permanent patch of its own could have been collected before today and hasn't been.
- An approval covers just the reasons that the keeper was shown. If a new reason arises, even for a confirmed booking, the device can't be checked out until that's approved too.
- A keeper may approve their own patch, as a separate step. The history names who took it.
- Withdrawing a permanent patch, by canceling it, moving it or making it reversible, needs no approval, even if a later booking relied on it. That borrower is warned.
- A patch that's moved to another device is judged as if it had never been on the first one. The move is in the history of both.
- Changing a booking takes away its approval. Declining one cancels it, and needs a reason.

At the desk:
- A device can be collected on any day of its booking. A booking that's never collected, and that no overdue loan outlasted, keeps its restore period, and stays on the keeper's list, until someone cancels or moves it.
- The restore period starts the day after the device really comes back, whether that's early or late. If it isn't late or cut short, the period ends no later than it was going to, even if the model now takes longer to restore.
- As the keeper types at check-in, a hint is shown for any version that differs from the expected one, apart from case and stray spaces. A blank shows none.
- A device that's in repair or retired can't be booked or collected. Its bookings stay, with a warning.

Overdue loans:
- An overdue loan's borrower can't make or move a booking until they return it or extend it, which they can if the days are free and the loan stays within 28 days. That includes taking a substitute, though they can cancel, and a keeper can move a booking for them.
- An overdue device is treated as coming back today. Nobody can book the days that it would then need, and those who already have are warned.
- A booking is outlasted if its last day ends while its device is still out on an overdue loan. It loses its place within the hour, even if it was waiting for approval. It then holds no days, its history says why and names nobody, and its borrower is told and offered substitutes. Its warning says that the device wasn't returned in time, even once it's back.
- When the device comes back, a booking in the way of its restore period starts later. If none of its days are left, it loses its place, and its borrower is offered substitutes.

Results:
- A result is Passed, Failed or Not tested. It can be recorded at any time after collection, and counts for the version that the device was collected on.
- Its note has up to 500 characters. Failed needs one that isn't blank.
- Recording again replaces the result, even with the same words. That's refused if anyone has recorded it since the page showed it. A result can't be removed.
- Once the device is back, recording Failed over Failed only rewords the note. The failure keeps its day and who recorded it, and the history has both recordings. While the device is still out, it counts from the new day.
- "Results to record" has a borrower's returned loans that have no result. Not tested counts as one. The message about a check-in asks for a result if there's none.
- When a result becomes Failed, each other booking of that patch and version that's upcoming or on loan gets its borrower one message, unless they recorded it. Recording Failed over Failed sends none, but changing it away and back does.
- The page where a tester checks their answers says if a failure stands for that patch and version, even one that's left out or isn't in service. It isn't a warning, and brings no substitutes.

Patches:
- Two patches are the same if they share a model, the version installed and a name, ignoring case and stray spaces, including doubled ones.
- A patch is listed while it's on its model's list, or has a booking that wasn't canceled or declined. It's spelled as on that list, or else as in the first such booking.
- Its results are listed by their days, newest first. Within a day, the one that was last recorded or reworded comes first.
- It has a row for each version that's in service or has a result, except the one that it installs. Numbers in a version sort by value, so 5.9 comes before 5.10.
- A row says the first of these that fits: Left out, with who and why; Failed, while a failure stands; Passed, if a loan has passed; Awaiting result, if a collected loan has none; Booked, if a booking is upcoming, even one that waits for approval; Not tried, with a link to the search.
- On a patch's page, keepers also see each row's office machines, and how many of those on needed versions are on one that says Passed.
- Any version that has a row can be left out, with a reason of up to 500 characters, which testers can read. It stays out until it's put back, even if its row or its patch goes away and returns. Either step is refused if the row has changed since the page showed it.
- A keeper who reviews a patch that uses the last device on a version is shown the model's other patches that need that version and don't say Passed for it.

Accounts:
- Disabling an account cancels all of its open bookings that haven't been collected, including missed ones and those that lost their place. Each history says who did it, and why.
- If there are any, the People page first says how many, and asks for confirmation. If that number changes meanwhile, nothing is done.
- A disabled account gets no email, and enabling it brings nothing back. One that an earlier release disabled has its bookings until a keeper cancels them, and their check-out is refused with the reason.

Substitutes and messages:
- A substitute is a working device of the same model that's expected on the version that was booked. It's offered for the same days, or else for the first free run of as many days in the four weeks after. The four soonest are offered, soonest first. A device is left out if it's overdue, or if the booking would have a warning on those days too.
- A borrower gets a message, on the site and by email, when a new warning arises, their loan becomes overdue, or someone else does anything to their booking. It's sent at once, or within the hour if the cause is only that a day has passed. The site shows their latest 50, and the latest 30 entries of a history.
- They get one in the same way when their confirmed patch comes to need approval, which lists the reasons. It isn't repeated while those stand, but a new reason, or one that went away and came back, gets a new message. A booking that waits from the moment it's made or changed gets none. Whoever relies on the patch isn't warned while it waits, but is if it's declined or never collected.

The sample lab:
- It can only be loaded while the inventory is empty. Its testers have no accounts. If holidays are already listed, its bookings start later where they have to.
