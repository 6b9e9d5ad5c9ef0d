# Fleet Boot Order Manager

This service tells a lab's machines what to boot. Technicians keep a policy for each machine on its web pages, and can set a one-shot override there, such as "boot the installer next time", on one machine or on a round of up to 1,000. At power-on a machine sends its key and the devices that it sees, gets its boot order, and later reports how the boot went.

## A first boot

You need Stet, and Postgres 14 or later. Build the server and start it on a development database:

    stet build
    ADMIN_NAME=admin ADMIN_PASSWORD=choose-a-long-one kit/bin/with-database tmp/main

A technician would now sign in at http://127.0.0.1:8080, but a script can post the same forms. In another bash shell, sign in, add a machine, make its key and give it an override:

    URL=http://127.0.0.1:8080
    curl -c cookies $URL/login -d name=admin -d password=choose-a-long-one
    curl -b cookies $URL/machines -d name=rack-1 -d fallback=shell --data-urlencode $'entries=usb else disk\nnetwork'
    KEY=$(curl -sb cookies $URL/machines/rack-1/key -d password=choose-a-long-one | sed -n 's/.*id="key">\([^<]*\).*/\1/p')
    curl -b cookies $URL/machines/rack-1/override -d device=installer

The machine asks for its order, and gets the installer first:

    curl $URL/boots -H "Authorization: Bearer $KEY" --json '{"present": ["disk", "installer", "network"]}'
    # {"id":1,"order":["installer","disk","network"],"override":{"device":"installer","applied":true}}

It reports on that boot by its id. The override is gone even though the boot failed, so the next order comes from the policy alone:

    curl -X PUT $URL/boots/1/report -H "Authorization: Bearer $KEY" --json '{"outcome": "failed", "detail": "no kernel"}'
    curl $URL/boots -H "Authorization: Bearer $KEY" --json '{"present": ["disk", "installer", "network"]}'
    # {"id":2,"order":["disk","network"],"override":null}

The page at http://127.0.0.1:8080/machines/rack-1 shows both boots. The examples below go on from here.

## Policies and overrides

A policy has a device on each line, as in `network`, or `usb else disk` for one with a fallback. The machine also has a declared fallback, for when none of those is present. Device names are your own: up to 64 lower-case letters, digits and `._:-`.

If a colleague changes a policy while you have its page open, saving gets 409 and a page with both their policy and your text, from which you can save. A script that posts only `entries` and `fallback` to `/machines/NAME/policy` always saves.

A script that sets an override can send an `Idempotency-Key` header, which makes it safe to retry. Once a technician's key has set an override, a repeat gets 303 and sets nothing, even if that override has been handed out or canceled. With another machine or device, it gets 409. So give each job a new key. A refused request doesn't use its key up.

## Writing a boot loader

A machine's requests and replies are JSON, and an error has an `error` code and a `message`.

### Booting and reporting

In the reply to `POST /boots`, `applied` is false if the override's device wasn't present.

A reported name that no policy could list, such as `USB` or `SanDisk Ultra`, is ignored, and the machine's page shows that with the boot. Bytes that aren't UTF-8 are read as `�`, so a name that has one is ignored too. But the body has to be JSON otherwise. One with a raw tab inside a name, say, gets 400 and leaves any override pending, so a loader has to escape its names.

In a report, `outcome` is `succeeded` or `failed`, and `detail` is any string, such as an installer's log. It may be `null` or left out. Its first 2,000 characters are kept, with `?` for a NUL and `�` for half of a surrogate pair. A report's body may have 4 MiB, and a longer one gets 413.

### Resuming a boot

A boot loader that has restarted, and forgotten its reply, first tries to resume, with the same key and body:

    curl $URL/boots/resume -H "Authorization: Bearer $KEY" --json '{"present": ["network", "disk", "installer"]}'
    # {"id":2,"order":["disk","network"],"override":null}

    curl $URL/boots/resume -H "Authorization: Bearer $KEY" --json '{"present": ["disk"]}'
    # {"error":"cannot_resume","message":"The devices present aren't those of the latest boot."}

A 200 has the id and the order of the machine's latest boot, and the machine reports on that id as usual. It adds nothing to the history, and works any number of times, however old the boot is.

On a 409 `cannot_resume`, the loader sends `POST /boots`. That happens if:
- An override is pending. It stays so for that `POST /boots`. If it's canceled first, the boot can be resumed as before.
- The machine has never booted, or its latest boot has a report.
- That boot applied an override, which is only handed out once.
- The devices present aren't those of that boot. Their order, repeats and ignored names make no difference.
- The policy now gives another order for those devices.

## Reimaging many machines in a round

A round sets one override on up to 1,000 machines, and follows each to its outcome. Start one under Rounds, with a name that no round has had, a device and a list of machines. In that list, `rack-*` means every machine whose name begins with `rack-`. Preview spells those out, and changes nothing.

    curl -b cookies $URL/round-preview -d name=week-2 -d device=installer -d 'machines=rack-*'
    curl -b cookies $URL/rounds -d name=week-2 -d device=installer -d 'machines=rack-*'
    curl -b cookies $URL/rounds/week-2

It sets all of its overrides or none. A mistake gets 400, and a used name or a machine with an override pending gets 409, with a page that names them all. So it's safe to resend, and needs no `Idempotency-Key`. The round's page lists its machines in this order:

| State | The machine's latest override in this round |
|-|-|
| Failed | was applied, and that boot reported a failure, whose detail is shown |
| Device absent | was handed out but not applied, whatever was reported |
| No report | was applied, and that boot hasn't reported |
| Waiting | is still pending. A machine that has no key is marked |
| Canceled | was canceled, here or on the machine's page |
| Succeeded | was applied, and that boot reported success |

A machine in any state but Succeeded may also be marked **Already done**. That goes by its latest boot that applied an override for the round's device, from any round or set by hand. It's done if that boot began after this round started, and reported success. If it's Waiting, it will still be reimaged unless you cancel its override.

From that page you can cancel the round's pending overrides, or retry some of its machines by name. The form begins with those that are Failed or Device absent, and aren't already done.

    curl -b cookies -X POST $URL/rounds/week-2/cancel
    curl -b cookies $URL/rounds/week-2/retry -d machines=rack-1 -d retries=0

`retries` is how many retries the round has had, so a resent one gets 409. So does one with a machine that has Succeeded, is already done, or has any override pending. A new round can still reimage a machine that's done.

A machine that boots while its round is being started, retried or canceled waits for that.

## Running it in a lab

Build with `stet release`, and run the program in out/ behind a proxy that does HTTPS. Several copies of the server can share one database. The admin adds the other technicians under Account.

| Setting | Meaning |
|-|-|
| `DATABASE_URL` | The Postgres database. The server creates its tables |
| `ADMIN_NAME`, `ADMIN_PASSWORD` | An admin to add, once for each name |
| `HOST`, `PORT` | Where to listen, by default 127.0.0.1 and 8080 |
| `HOSTS`, `STET_BEHIND_PROXY` | The site's host names, and `https` if it's behind such a proxy |

**Nothing limits the size of the boots' history,** so watch the database's disk. One machine that sends large requests in a loop can fill it, and a full database stops every machine's boots. Making a new key for that machine shuts it out.

### Replacing an admin

1. Restart the server with an `ADMIN_NAME` that no account has, and a new `ADMIN_PASSWORD`.
2. Sign in as that admin, and disable the old one under Account, then Manage technicians. That ends their sessions.
3. Machines' keys that they made still work, and their overrides stay pending. If they may have kept a key or a technician's password, replace that too.

An admin can disable, enable or set the password of any admin who was added before them. So to remove the latest one, or if they've forgotten their password, add another. Starting with an earlier name doesn't enable or promote that account, or change its password.

## What's proved and what's only tested

`stet prove` checks the proofs, and `stet test --scripts` runs the tests against Postgres.

The proofs are about what the server decides from the data that it's given. Reading a request, finding the right rows, locking and saving them, and writing the reply or the page are only tested. Nor is it proved that each route does the job that was asked of it and no other. The tests compare generated runs with a plain model, try single faults such as a crash or a lost message, and race requests in some of their possible orders.

### Is an override handed out exactly once?

Part of that is proved, and the rest is tested.

- It's proved that answering a boot request hands out the pending override and clears it, so that the next answer comes from the policy alone, and that the reply and the history both have that answer. It's also proved that a policy edit, another override or a round can't drop or replace a pending one, that setting one makes it pending or fails, and that a cancel removes just the one that it names or fails. That covers every route, including any that's added later.
- It's only tested that simultaneous requests can't both get it, even at two servers, that it ends in the same commit that records its boot, and that no single fault loses or repeats it. Tests alone also show that only `POST /boots` takes it, that a report and the other writes leave overrides alone, and that an idempotency key sets just one.
- The database refuses to record one override at two boots, or to edit a pending override, a boot's answer or its first report. But a migration or someone with psql can still delete a pending override.

### Is the boot order right?

- It's proved that an order is never empty and has no device twice. If the override's device or any listed device is present, the order has just the present devices that those call for, with the override's first and the rest in policy order. Otherwise it's the declared fallback alone. A device counts as present exactly when its name was reported, whatever odd names came with it.
- It's proved that a form which says what policy its page showed never replaces a different one, and is only refused as outdated if the saved policy is neither that one nor the new one. Boots and overrides leave the policy alone.
- It's only tested that a machine's names and a typed policy are read correctly, and that a page's form names the policy that it showed.

### Is resuming safe?

- It's proved that a resume changes nothing and never names an override. It only answers after finding no override pending, and only with a boot that has no report, applied no override, had the same devices, and has the order that the policy now gives.
- It's only tested that this boot is the machine's own latest, and that a resume is answered whenever those rules allow.

### Does a round reimage just the right machines?

- It's proved that a round's form only selects machines that its list names or matches, and at most 1,000, and that canceling spares any override but those that were found to be the round's. A machine counts as Succeeded exactly when the boot that was found for its override applied it and reported success.
- It's proved that a retry needs the right `retries`, and only selects listed machines of the round that haven't succeeded, weren't found to be done and have nothing pending. After setting its overrides it looks again, and fails if any of them is found to be done.
- Finding which machines are done is only tested, as are the other five states. Tests alone also show that a list misses no machine, that the overrides go to just the selected machines with the form's device, that a start, a retry or a cancel is all or nothing, and that it fails no request of a machine that's booting.

### Who can do what?

- It's proved that a machine's key is only made or replaced after a technician's password has been checked. The compiler also keeps a function that takes a technician from being given a machine, and every call checks that a key isn't taken for a technician.
- It's only tested that a machine's override and boots are reached by its own key alone, that only technicians reach the pages and forms, and that an admin manages just the technicians and the earlier admins.

### Does a long history slow it down?

That's only tested. With 20,000 boots or 1,000 rounds in the history, test/history.py checks that a request reads at most a few rows of it for each machine.
