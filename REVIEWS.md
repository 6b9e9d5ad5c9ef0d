# Reviews

## 2027-01-07, at d2b43a3
**No bug found.** I ran the built program, as two servers on one Postgres, and tried:
- Resuming with reordered, repeated, odd and changed names, with an override pending, absent or applied, with another machine's key, and after 500,000 boots. Bad and 4 MB bodies at both `/boots` and `/boots/resume`.
- Odd names for machines, devices, rounds and accounts, odd policy text, wildcards, paging and idempotency keys.
- A round of 1,000 machines with the longest names, policies, device lists and failure details. Each of its forms and pages took under a second.
- 1,000 machines booting, resuming and reporting for 30 seconds, while overlapping rounds were started, canceled and retried. None of their 66,000 requests failed, and the 2,929 overrides in the replies matched the history's count.
- 40 boots at once for one override, 30 repeats of one idempotency key, eight saves of one policy page, and a new key for a machine that was looping on 60 connections.
- Killing the server while it started a round, stalling the database and cutting its connections.
- Strangers, keys on the pages, cookies on the machines' routes, another site's forms, and forms that were still arriving when their technician was disabled.

### For the owner to decide
I saw each of these. README.md or NOTES.md allows it, but it could hurt a user.
1. **A reimage can be used up without happening.** Set `installer`, boot with it present, and then resume: that gets 409, and the next `POST /boots` gets `["disk"]`. So a loader that restarts drops the reimage, and its round shows No report (NOTES.md, question 1). The same goes for a machine that hangs up while the database stalls for three seconds, and asks again.
2. **A stuck machine doesn't get the override that's meant to rescue it.** With one pending, a resume still gets 200 and the old order, and the round shows Waiting (question 2).
3. **A machine can be reimaged twice in a round.** Retry it while it shows No report, and let its first boot then report success. The round shows Waiting, with no sign of that success, and the next boot gets the installer again. A machine that's still installing looks just like one from item 1, which does need the retry.
4. **One machine can fill the database.** On one connection, requests with 1,000 random 64-character names added 17 MB a second, where README.md says about 6.
5. **A misspelled device gets no warning.** A round for `instaler` starts, and its override is used up at the next boot, as Device absent.
6. **A round's cancel isn't safe to resend.** Cancel, retry a machine, and send the first cancel again: the retry's override is canceled too. A machine's own cancel names its override, and so can't do that.
