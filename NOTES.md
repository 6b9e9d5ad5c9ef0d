# Notes

## Open questions about the spec
None.

## Rules that must always hold
1. An override is handed out at exactly one boot request, even if several arrive at once. It's gone afterward, whether that boot succeeds, fails or never reports back.
2. An override is never lost on the way: it stays pending until its machine asks or a technician cancels it.
3. A boot order has only devices that the machine reported present, in policy order after any override, and none twice.
4. A machine is never left with nothing to boot. If no listed device is present, the answer is its declared fallback.
5. Only a machine's own key can fetch or consume its override, or report on its boots.
6. Only a signed-in technician can see the pages, edit a policy, set an override or run a round.
7. An oddly named device never costs a machine its boot order, or changes it, so long as the request is JSON once any bytes that aren't UTF-8 are read as `�`. One that still isn't, as with a raw tab inside a name, gets 400 and leaves the override pending.
8. One technician's idempotency key sets at most one override, even if repeats arrive together.
9. A save from a page never replaces a policy other than the one that the page showed.
10. Each new boot has its own id across the lab.
11. Starting or retrying a round sets all of its overrides or none, even in a race or a crash, and resending it never sets more.
12. A round never replaces or cancels an override that isn't its own.
13. A round shows Succeeded only if the boot that took that machine's latest override in it applied it and reported success.
14. Starting, retrying or canceling a round fails no request of a machine that's booting.
15. Resuming never adds to the history or changes it, whether it's answered or refused.
16. A machine can only resume its own latest boot.
17. A retry never sets an override on a machine that's already done, even one that was mended while the retry ran.
18. A machine that has an override pending is never told to resume.
19. Within the size limit, no detail string costs a report its outcome.

## Other rules
- Every `POST /boots` is a new boot, even a retry with the same idempotency key. So if the reply that had the override is lost, the machine doesn't get it again. Its page shows the boot that took it, with no report.
- A request uses up the override even if its machine has hung up. So if the database stalls, a machine that times out and asks again gets its ordinary order.
- An override whose device is absent is used up too. The reply names it as not applied, the order leaves it out, and the machine's page says so.
- A resume never hands out an override or uses one up, so its reply's `override` is always null. A boot whose override's device was absent can be resumed, since its order came from the policy alone.
- A boot that applied an override can't be resumed, even if the policy would give the same order. So a loader that restarts during a reimage gets its ordinary order from `POST /boots`, and a round shows No report for it.
- While an override is pending, a refused resume gives that as its reason, whatever else is in the way.
- A machine has at most one pending override. Setting a second gets 409, and so does canceling one that's no longer pending.
- An idempotency key is remembered for as long as the server library allows, about 30 years, and only by the form that sets an override. An empty one counts as none. A repeat gets 503 if the first request is still running after ten seconds.
- If an override's device is present and none of the policy's is, the order is that device alone.
- A policy form is outdated only if the saved policy differs from the one that its page showed, so an edit that was undone doesn't count. A form that would save just what's already saved succeeds. One with a mistake in it gets 400, even if it's outdated too.
- An entry's fallback is optional, and has no fallback of its own. A policy may be empty, or repeat a device.
- An entry's fallback takes the absent device's place. So without a stick, `usb else disk`, `network`, `disk` gives disk and then network.
- The declared fallback is given even if it's absent. That's the only time an order has a device that wasn't reported.
- A boot's history shows the first ten ignored names, and how many more there were. Each is cut to 64 characters, with `?` for a control character and `�` for half of a surrogate pair.
- Boots are kept for ever, with no limit for a machine.
- Boots are numbered across the whole lab, so a machine can tell roughly how often the others boot. Two that were given one id by hand, before the database refused that, are both kept.
- A boot's first report is final. Sending the same one again gets 204, and a different one gets 409. It's the same if its outcome and what's kept of its detail are, and an empty detail counts as none. A report may come at any time, even after later boots.
- A machine has one key, which is shown once. Making one takes the technician's password, and ends the last one. That's also how to revoke a key. A request that's still arriving with the last one is refused too. If the page with the new key is lost, the last may have ended anyway, so make another. Reloading that page and resending its form also makes another, which ends the one that it showed.
- Every technician can see and change every machine. Only an admin adds, disables or enables technicians, or sets a forgotten password, so an admin could sign in as any of them.
- An admin can also disable, enable or set the password of any admin who was added before them. Trying that on themselves or a later admin gets 403. Admins who were added before this rule are equals, and earlier than any other. If two servers start at once with new names, either may count as the later.
- Disabling a technician or an admin ends their sessions. It doesn't end the keys that they made, or cancel their overrides.
- Machines and accounts are never deleted, and a machine can't be renamed. Its name has up to 64 lower-case letters, digits and `._-`, and begins with a letter or a digit.
- A policy has at most 100 entries, and a boot request 1,000 names. A boot request that's refused, as for anything but a list of strings, leaves the override pending.
- A boot request or a resume over 4 MiB gets 413.
- A round's overrides are ordinary ones, and each links to its round wherever it's shown, even after a retry has followed it.
- A round's machines are fixed when it starts. A machine's state there comes only from its latest override in that round, and the boot that took it.
- Rounds are kept for ever, and their names are never used again. A name is formed like a machine's, and may be the same as one.
- A `*` only stands for the end of a name, and `rack4*` includes a machine that's called just `rack4`. A machine that's listed twice in a retry counts once.
- Canceling doesn't close a round, and doesn't count as a retry. A machine that's Canceled or has No report can be retried too, unless it's already done.
- A refused retry gives one reason for each machine. One that's already done and also has an override pending is named as done.
- Whether a boot began after a round started goes by the database's clock.
- A retry's `retries` has to be a whole number with no sign, or it gets 400. An unknown round gets 404 before that.
- A round's form can have 128 KiB, as other forms can, which fits 1,000 of the longest names. A longer one gets 413.
- A page lists 100 machines, 20 boots or 20 rounds, and links to the rest. A round's page has all of its machines, and compares their names byte by byte, so `a-10` comes before `a-2`. Times are in UTC.
- `/healthz` says that the server is running, even while its database is down.
