# Fleet Boot Order Manager

Tells a lab's machines what to boot. Technicians keep each machine's policy on web pages, and can set a one-shot override there, such as "boot the installer next time", on one machine or on a round of up to 1,000. At power-on a machine sends its key and the devices that it sees, gets its boot order, and later reports how the boot went. The data is in Postgres 14 or later, and several copies of the server can share it.

## Running it

    stet build
    ADMIN_NAME=admin ADMIN_PASSWORD=choose-a-long-one kit/bin/with-database tmp/main

That serves http://127.0.0.1:8080 on a development database. Sign in there as the admin, who adds the other technicians under Account.

For a real lab, build with `stet release`, and run the program in out/ behind a proxy that does HTTPS.

| Setting | Meaning |
|-|-|
| `DATABASE_URL` | The Postgres database. The server creates its tables |
| `ADMIN_NAME`, `ADMIN_PASSWORD` | An admin to add, once for each name |
| `HOST`, `PORT` | Where to listen, by default 127.0.0.1 and 8080 |
| `HOSTS`, `STET_BEHIND_PROXY` | The site's host names, and `https` if it's behind such a proxy |

**Nothing limits the size of the boots' history,** so watch the database's disk. A machine that sends the largest requests in a loop adds about 6 MB a second, and a full database stops every machine's boots. Making a new key for that machine shuts it out.

### Replacing an admin

1. Restart the server with an `ADMIN_NAME` that no account has, and a new `ADMIN_PASSWORD`.
2. Sign in as that admin, and disable the old one under Account, then Manage technicians. That ends their sessions.
3. Machines' keys that they made still work, and their overrides stay pending. If they may have kept a key or a technician's password, replace that too.

An admin can disable, enable or set the password of any admin who was added before them. So to remove the latest one, or if they've forgotten their password, add another. Starting with an earlier name doesn't enable or promote that account, or change its password.

## Using it

A policy has a device on each line, as in `network`, or `usb else disk` for one with a fallback. The machine also has a declared fallback, for when none of those is present. Device names are your own: up to 64 lower-case letters, digits and `._:-`. Any other name that a machine reports, such as `USB` or `SanDisk Ultra`, is ignored, and its page shows that with the boot.

In a machine's request, bytes that aren't UTF-8 are read as `�`, so a name that has one is ignored too. But the body has to be JSON otherwise. One with a raw tab inside a name, say, gets 400 and leaves any override pending, so a loader has to escape its names.

If a colleague changes a policy while you have its page open, saving gets 409 and a page with both their policy and your text, from which you can save. A script that posts only `entries` and `fallback` to `/machines/NAME/policy` always saves.

A technician would use the pages, but a script can post the same forms:

    URL=http://127.0.0.1:8080
    curl -c cookies $URL/login -d name=admin -d password=choose-a-long-one
    curl -b cookies $URL/machines -d name=rack-1 -d fallback=shell --data-urlencode $'entries=usb else disk\nnetwork'
    curl -b cookies $URL/machines/rack-1/override -d device=installer -H 'Idempotency-Key: job-1'
    KEY=$(curl -b cookies $URL/machines/rack-1/key -d password=choose-a-long-one | sed -n 's/.*id="key">\([^<]*\).*/\1/p')

The `Idempotency-Key` is optional, and makes it safe to retry. Once a technician's key has set an override, a repeat gets 303 and sets nothing, even if that override has been handed out or canceled. With another machine or device, it gets 409. So give each job a new key. A refused request doesn't use its key up.

The machine asks for its order, and reports on that boot by its id:

    curl $URL/boots -H "Authorization: Bearer $KEY" --json '{"present": ["disk", "installer", "network"]}'
    # {"id":1,"order":["installer","disk","network"],"override":{"device":"installer","applied":true}}

    curl -X PUT $URL/boots/1/report -H "Authorization: Bearer $KEY" --json '{"outcome": "failed", "detail": "no kernel"}'

    curl $URL/boots -H "Authorization: Bearer $KEY" --json '{"present": ["disk", "installer", "network"]}'
    # {"id":2,"order":["disk","network"],"override":null}

`outcome` is `succeeded` or `failed`, and `detail` is any string, such as an installer's log. It may be `null` or left out. Its first 2,000 characters are kept, with `?` for a NUL and `�` for half of a surrogate pair. A report's body may have 4 MiB, and a longer one gets 413.

`applied` is false if the override's device wasn't present. A machine's errors are JSON, with an `error` code and a `message`.

### Resuming a boot

A boot loader that has restarted, and forgotten its reply, first tries to resume, with the same key and body:

    curl $URL/boots/resume -H "Authorization: Bearer $KEY" --json '{"present": ["network", "disk", "installer"]}'
    # {"id":2,"order":["disk","network"],"override":null}

    curl $URL/boots/resume -H "Authorization: Bearer $KEY" --json '{"present": ["disk"]}'
    # {"error":"cannot_resume","message":"The devices present aren't those of the latest boot."}

A 200 has the id and the order of the machine's latest boot, and the machine reports on that id as usual. It adds nothing to the history, and works any number of times, however old the boot is.

On a 409 `cannot_resume`, the loader sends `POST /boots`. That happens if:
- An override is pending. It stays so for that `POST /boots`. If it's canceled first, the boot can be resumed as before.
- The machine has never booted, or its latest boot has a report.
- That boot applied an override, which is only handed out once.
- The devices present aren't those of that boot. Their order, repeats and ignored names make no difference.
- The policy now gives another order for those devices.

### Rounds

A round sets one override on up to 1,000 machines, and follows each to its outcome. Start one under Rounds, with a name that no round has had, a device and a list of machines. In that list, `rack-*` means every machine whose name begins with `rack-`. Preview spells those out, and changes nothing.

    curl -b cookies $URL/round-preview -d name=week-2 -d device=installer -d 'machines=rack-*'
    curl -b cookies $URL/rounds -d name=week-2 -d device=installer -d 'machines=rack-*'
    curl -b cookies $URL/rounds/week-2

It sets all of its overrides or none. A mistake gets 400, and a used name or a machine with an override pending gets 409, with a page that names them all. So it's safe to resend, and needs no `Idempotency-Key`. The round's page lists its machines in this order:

| State | The machine's latest override in this round |
|-|-|
| Failed | was applied, and that boot reported a failure, whose detail is shown |
| Device absent | was handed out but not applied, whatever was reported |
| No report | was applied, and that boot hasn't reported |
| Waiting | is still pending. A machine that has no key is marked |
| Canceled | was canceled, here or on the machine's page |
| Succeeded | was applied, and that boot reported success |

A machine in any state but Succeeded may also be marked **Already done**. That goes by its latest boot that applied an override for the round's device, from any round or set by hand. It's done if that boot began after this round started, and reported success. If it's Waiting, it will still be reimaged unless you cancel its override.

From that page you can cancel the round's pending overrides, or retry some of its machines by name. The form begins with those that are Failed or Device absent, and aren't already done.

    curl -b cookies -X POST $URL/rounds/week-2/cancel
    curl -b cookies $URL/rounds/week-2/retry -d machines=rack-1 -d retries=0

`retries` is how many retries the round has had, so a resent one gets 409. So does one with a machine that has Succeeded, is already done, or has any override pending. A new round can still reimage a machine that's done.

A machine that boots while its round is being started, retried or canceled waits for that. With 1,000 machines it took about half a second, or two seconds if they all had the largest policy.

## What's proved, and what's tested

**Proved about boot orders and overrides,** for every policy, override and list of present devices (src/policy.stet, src/plan.stet and src/presence.stet):
- A device counts as present exactly when the machine reported its name, whatever odd names came with it.
- An order is never empty, and has no device twice.
- If the override's device or any listed device is present, the order has just the present devices that those call for, with the override's first and the rest in policy order. Otherwise it's the declared fallback alone.
- Answering a boot request hands out the pending override and clears it, so that the next answer comes from the policy alone.
- Editing the policy or setting another override can't drop or replace a pending one. Canceling removes only the one that it names.
- An edit that says which policy it was shown replaces no other. It's refused only if the saved policy is neither that one nor the new one. Boots and overrides leave the policy alone.

**Proved about resuming,** for every boot, policy and list of present devices (src/resume.stet, src/fleet.stet and src/boot_api.stet):
- A boot counts as resumable exactly when it has no report, applied no override, had the same devices, and has the order that the policy alone gives for them.
- A resume only answers with the id and the order of a resumable boot, and never names an override. It only answers after looking for a pending override and finding none. That it does answer whenever those allow is only tested.
- A resume never changes the history, a policy or an override, whether it's answered or refused.

**Proved about rounds,** for every form and every list of machines (src/selection.stet, src/round.stet and src/fleet_rounds.stet):
- A round's form only selects machines that its list names or matches with a `*`, and never more than 1,000. That it misses none is only tested.
- A machine counts as Succeeded exactly when the boot that took its latest override in the round applied it and reported success. The other five states are only tested.
- A retry's form is only accepted if `retries` is how many retries the round has had. It only selects listed machines of the round that haven't succeeded, weren't found to be already done and have nothing pending.
- After setting its overrides, a retry looks again, and fails if any of those machines is found to be done. Finding which are done is only tested.

**Proved for every route,** including any that's added later (src/main.stet lists the functions that may write, and their claims are in src/fleet.stet, src/fleet_rounds.stet, src/boot_api.stet, src/machine_forms.stet and src/machine_keys.stet):
- A pending override only ends in two ways. A technician cancels it, or its machine boots and the boot is recorded with it.
- Setting one machine's override either makes that device pending or fails. Canceling one either removes the override that was named or fails.
- A round never replaces a pending override, and setting its overrides fails if it meets one. Canceling a round only removes its own overrides.
- A boot's reply and its entry in the history both have the order and the override that are due to that machine, for the devices that it sent.
- A form that says which policy its page showed never replaces a different one.
- A key is only made or replaced after a technician's password has been checked.

**Where those proofs stop.** They're about what the server decides from the data that it's given. These jobs are only tested:
- **Finding the right data:** which machine a key or a name belongs to, its policy and pending override, its own latest boot for a resume, a round's own machines and overrides, and the boot that took each of those.
- **Locking and saving it.** So it's tested, and not proved, that simultaneous requests can't both get an override, that an override ends in the same commit that records its boot, and that a round's start, retry or cancel is all or nothing.
- **Reading requests:** a boot request's names, a report's detail, what a technician typed, and splitting a round's list into names and patterns.
- **Doing what a form asked:** that a round's overrides go to just the machines that were selected, with the form's device, and that a form which answers 303 made its change or was a repeat.
- **Doing it only when asked:** that only `POST /boots` starts a boot, and that only the form for the job sets or cancels an override, edits a policy or changes a round.
- **Writing replies and pages,** including that a page's form names the policy that the page showed. A page that was opened before forms did that saves as a script does.
- **The other writes:** that adding a machine, saving a report, recording a round and ranking an admin leave overrides alone.

The proofs don't cover migrations or other programs, so someone with psql can still delete a pending override.

**Checked by the compiler:** a technician and a machine have different types, so a function that takes one can't be given the other.

**Checked at run time:**
- A key is never admitted as a technician, whatever a route's options say.
- The database refuses to record one override at two boots, a new boot with another's id, or a round with another's name. It also refuses to edit a pending override, a boot's answer, its ignored names or its first report.

**Only tested,** against Postgres:
- For generated runs of edits, overrides, resent idempotency keys, cancels, rounds, retries, boots, resumes, reports, new keys and crashes, the replies, the machines' histories and the rounds' pages agree with a plain model.
- Whatever strings a machine adds to its list, UTF-8 or not, it gets the same answer. Its page shows them cut short and made safe.
- Whatever string a report has as its detail, it's recorded and can be repeated.
- An idempotency key sets one override, even if its repeats race each other, reach two servers, or follow any single fault.
- For generated edits from two open pages and a script, a page only replaces the policy that it showed. Of two that save at once, one is refused.
- For generated starts and account changes, an admin manages just the technicians and the earlier admins. Two admins who are added at once aren't equals.
- Exactly one of several simultaneous requests gets an override, including when 300 machines ask two servers at once.
- A boot that races a cancel, a new override, a policy edit or a new key ends as if one came first. So do two different reports of one boot. The tests try some of the possible orders, and not all.
- A resume that races a boot, a report, a policy edit or a round ends as if one came first. No single fault during one changes the history or a pending override, or gets it past that override. It works at either of two servers.
- An override stays gone after a failed or unreported boot.
- No single simulated fault, such as a crash, an outage or a lost message, loses or repeats an override. Each is tried during a boot, and while an override is set or canceled or a key is replaced. A report can be sent again after any of them.
- A start or a retry sets all of its overrides or none after any single fault, and resending it sets no more. Two rounds that share a machine or a name, two retries, or a round and a boot, a report or an override end as if one came first.
- A retry spares a machine that's mended while the retry is held up, or whose success is still being saved.
- Starting, retrying and canceling 1,000 machines while they boot at two servers fails none of their requests.
- Only a machine's own key reaches its override and its boots, and only technicians reach the pages and forms. No reply tells another machine or a stranger that an override is pending.
- A page, a boot, a resume or a report reads at most 200 rows of a history of 20,000 boots, whether one machine has them all or many share them.
- With 1,000 rounds in the history, a page or a round's form reads at most three rows of the boots, the rounds or their overrides for each machine or boot that it covers. A retry reads a few more for each machine that it lists.
- A round's page or a retry reads at most three boots for each machine, even if 1,000 others have followed its last reimage.
- Reading a typed policy, the reports, the accounts, and what the pages show.
