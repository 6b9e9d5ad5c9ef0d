# Reviews

## 2027-01-07, at 08466f2
**No bug found.** I looked where the review below didn't, on the built program and on the one from `stet release`:
- Upgrading the first version's database (7548d2c), with 1,000,000 boots, while that version went on answering boots. Its keys, sessions and pending overrides still worked, and its boots could be resumed.
- The settings for an HTTPS proxy, replacing an admin, and machines' keys after their maker's password was changed or reset, or their maker was disabled.
- Plain boot loaders: HTTP/1.0, chunks, no content type, a half-closed connection, and a body that took 40 seconds. Odd reports and boot ids.
- Machines, devices and rounds called `null`, `007`, `else` and the like, and forms with missing, repeated or misspelled fields.
- 1,500 random lists of names and patterns against a plain model, and paging through 340 machines, most with near-identical names.
- 50, 300 and 1,000 machines powering on at the same moment, after a start and during a retry or a cancel, at one server and at two. No request failed, even with 2 ms added to each round trip to the database, though the slowest then took 12 seconds.
- Freezing a server while it started a round, which set nothing and held up the other server's boots for three seconds. Stopping one during 1,000 boots, which lost no reply.
- A machine looping on 200 connections, and 1,200 bad keys from one address. Neither shut another machine out.
- A history of 1,000 rounds of 1,000 machines, where each page and form that I tried took under 0.3 seconds.

I didn't use a real browser or proxy, but sent their headers by hand.

### For the owner to decide
I saw each of these. README.md or NOTES.md allows it, but it could hurt a user.
1. **An old round offers to reimage a machine that has since been mended.** Let a machine fail in round `w1` and succeed in `w2`. The page of `w1` still shows Failed, with no sign of `w2`, and its retry form begins with that machine. Sending that form gives it the installer again.
2. **One name that isn't UTF-8 costs a machine its boot order.** `["disk", "Cl\xe9 USB"]`, with that one Latin-1 byte, gets 400. So does a name with a raw tab. NOTES.md says so, but its rule 7 promises that an odd name never does that, and a simple loader may pass on a stick's label as it is.
3. **A failure with a long detail isn't recorded.** A `failed` report whose detail has 2,001 characters or a NUL, or is `null`, gets 400. With the long one, the round shows No report and leaves the machine out of its retry form.
4. **A machine whose key was replaced looks as if it's switched off.** Send the key form twice, as a reload does, and give the machine the first key. Its boots get 401, while its round shows just Waiting, and its page has no sign of them.
5. **A round can show Device absent for a machine that was told to boot that device.** Give a machine the declared fallback `installer`, start a round for `installer`, and boot with `[]`. The order is `["installer"]`, with `applied` false. Even after it reports success, the retry form begins with it.
6. **A round's cancel ignores a list of machines.** Posting `machines=h-1` to it, as one does to retry, gets 303 and cancels `h-2` as well.

## 2027-01-07, at d2b43a3
**No bug found.** I ran the built program, as two servers on one Postgres, and tried:
- Resuming with reordered, repeated, odd and changed names, with an override pending, absent or applied, with another machine's key, and after 500,000 boots. Bad and 4 MB bodies at both `/boots` and `/boots/resume`.
- Odd names for machines, devices, rounds and accounts, odd policy text, wildcards, paging and idempotency keys.
- A round of 1,000 machines with the longest names, policies, device lists and failure details. Each of its forms and pages took under a second.
- 1,000 machines booting, resuming and reporting for 30 seconds, while overlapping rounds were started, canceled and retried. None of their 66,000 requests failed, and the 2,929 overrides in the replies matched the history's count.
- 40 boots at once for one override, 30 repeats of one idempotency key, eight saves of one policy page, and a new key for a machine that was looping on 60 connections.
- Killing the server while it started a round, stalling the database and cutting its connections.
- Strangers, keys on the pages, cookies on the machines' routes, another site's forms, and forms that were still arriving when their technician was disabled.

### For the owner to decide
I saw each of these. README.md or NOTES.md allows it, but it could hurt a user.
1. **A reimage can be used up without happening.** Set `installer`, boot with it present, and then resume: that gets 409, and the next `POST /boots` gets `["disk"]`. So a loader that restarts drops the reimage, and its round shows No report (NOTES.md, question 1). The same goes for a machine that hangs up while the database stalls for three seconds, and asks again.
2. **A stuck machine doesn't get the override that's meant to rescue it.** With one pending, a resume still gets 200 and the old order, and the round shows Waiting (question 2).
3. **A machine can be reimaged twice in a round.** Retry it while it shows No report, and let its first boot then report success. The round shows Waiting, with no sign of that success, and the next boot gets the installer again. A machine that's still installing looks just like one from item 1, which does need the retry.
4. **One machine can fill the database.** On one connection, requests with 1,000 random 64-character names added 17 MB a second, where README.md says about 6.
5. **A misspelled device gets no warning.** A round for `instaler` starts, and its override is used up at the next boot, as Device absent.
6. **A round's cancel isn't safe to resend.** Cancel, retry a machine, and send the first cancel again: the retry's override is canceled too. A machine's own cancel names its override, and so can't do that.
