# Notes

## Open questions about the spec
None.

## Rules that must always hold
1. An override stays pending until its machine asks or a technician cancels it. It's handed out at exactly one boot request, even if several arrive at once, and is gone afterward, whether that boot succeeds, fails or never reports back.
2. One technician's idempotency key sets at most one override, even if repeats arrive together.
3. A boot order has only devices that the machine reported present, in policy order after any override, and none twice. If none of those is present, it's the declared fallback, even if that's absent too, so it's never empty.
4. A save from a page never replaces a policy other than the one that the page showed.
5. Each new boot has its own id across the lab.
6. An oddly named device never costs a machine its boot order or changes it, and no detail string costs a report its outcome. The request only has to be within its limits, and be JSON once any bytes that aren't UTF-8 are read as `�`.
7. A machine can only resume its own latest boot, and never while it has an override pending. Whether it's answered or refused, a resume never changes the history, hands out an override or uses one up.
8. Starting or retrying a round sets all of its overrides or none, even in a race or a crash, and resending it never sets more.
9. Starting, retrying or canceling a round never replaces or cancels an override that isn't its own, and fails no request of a machine that's booting.
10. A round shows Succeeded only if the boot that took that machine's latest override in it applied it and reported success.
11. A retry never sets an override on a machine that's already done, even one that was mended while the retry ran.
12. Only a machine's own key can fetch or consume its override, or report on its boots.
13. Only a signed-in technician can see the pages, edit a policy, set an override or run a round.

## Other rules

### Machines and policies
- A machine's name has up to 64 lower-case letters, digits and `._-`, and begins with a letter or a digit. It can't be changed.
- A policy has at most 100 entries. It may be empty, or repeat a device.
- An entry's fallback takes the absent device's place, and has no fallback of its own. So without a stick, `usb else disk`, `network`, `disk` gives disk and then network.
- A policy form is outdated only if the saved policy differs from the one that its page showed, so an edit that was undone doesn't count. A form that would save just what's already saved succeeds. One with a mistake in it gets 400, even if it's outdated too.

### Overrides
- A machine has at most one pending override. Setting a second gets 409, and so does canceling one that's no longer pending.
- Every `POST /boots` that's accepted is a new boot and uses up the override, even if it repeats an idempotency key or its machine has hung up. So a machine that loses the reply, or times out and asks again, gets its ordinary order. Its page shows the boot that took the override, with no report.
- An override whose device is absent is used up too, and the machine's page says that it wasn't applied. If its device is present and none of the policy's is, the order is that device alone.
- An idempotency key is remembered for as long as the server library allows, about 30 years, and only by the form that sets an override. An empty one counts as none. A repeat gets 503 if the first request is still running after ten seconds.

### Boots, resumes and reports
- A boot request or a resume has a list of at most 1,000 strings, and gets 413 if it's over 4 MiB. One that's refused leaves the override pending.
- A boot's history shows the first ten ignored names, and how many more there were. Each is cut to 64 characters, with `?` for a control character and `�` for half of a surrogate pair.
- Boots are numbered across the whole lab, so a machine can tell roughly how often the others boot. Two that were given one id by hand, before the database refused that, are both kept.
- A boot whose override's device was absent can be resumed, and the reply's `override` is null. One that applied its override can't, even if the policy would give the same order. So a loader that restarts during a reimage gets its ordinary order, and a round shows No report for it. A refusal names a pending override before any other reason.
- A boot's first report is final. Sending the same one again gets 204, and a different one gets 409. It's the same if its outcome and what's kept of its detail are, and an empty detail counts as none. A report may come at any time, even after later boots.

### Rounds
- A round's name is formed like a machine's, and may be the same as one. Its machines are fixed when it starts.
- A round's overrides are ordinary ones, and each links to its round wherever it's shown, even after a retry has followed it.
- A `*` only stands for the end of a name, and `rack4*` includes a machine that's called just `rack4`.
- Canceling doesn't close a round, and doesn't count as a retry. A machine that's Canceled or has No report can be retried too, unless it's already done.
- A machine counts once in a retry, however often it's listed, and a refusal gives one reason for it. One that's already done and also has an override pending is named as done.
- A retry's `retries` has to be a whole number with no sign, or it gets 400. An unknown round gets 404 before that.
- Whether a boot began after a round started goes by the database's clock.

### Keys and accounts
- A machine has one key, which is shown once. Making one takes the technician's password, and ends the last one, even for a request that's still arriving. That's also how to revoke a key.
- If the page with a new key is lost, the last key may have ended anyway, so make another. Reloading that page and resending its form also makes another, which ends the one that it showed.
- Every technician can see and change every machine. Only an admin adds, disables or enables technicians, or sets a forgotten password, so an admin could sign in as any of them.
- An admin who tries to manage themselves or a later admin gets 403. Those from before admins were ranked are equals, and earlier than any other. If two servers start at once with new names, either may count as the later.
- Disabling a technician ends their sessions, but as with an admin, the keys that they made still work and their overrides stay pending.

### The whole service
- Machines, accounts, boots and rounds are never deleted.
- A form can have 128 KiB, which fits a round of 1,000 of the longest names. A longer one gets 413.
- A page lists 100 machines, 20 boots or 20 rounds, and links to the rest. A round's page has all of its machines, and compares their names byte by byte, so `a-10` comes before `a-2`. Times are in UTC.
- `/healthz` says that the server is running, even while its database is down.
