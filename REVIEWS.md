# Reviews

## 2027-01-07, at d027170
Two small bugs were found. Neither changes the list wrongly. The first gap below can, and matters
more than either.

Unless a case says otherwise, the default is deny and ETags are strong. The firewall holds ftp, ssh,
web, which allow tcp on ports 21, 22 and 443. RULES is web, ftp, ssh, and the one sample is to
port 22.

### What was tried
The built program was run against a scripted firewall on loopback. https wasn't tried.
- About 27,000 random changes of up to 900 rules, with 0 to 2 spare places. For 15,000 of
  them, any plan was carried out and each list on the way was checked by a separate matcher. About
  280,000 dry runs were started from partway through a plan. No sample was disturbed, and each of
  those reruns found a plan.
- Lost, late, stalled and cut-off replies, a redirect, odd ETags, and Retry-After as a date or a
  huge number. A colleague's edit at several steps, with and without `--base`. Signals, a suspended
  process, blocked output, and odd values of `--time-limit`.
- Odd JSON, addresses, ports and names, and an export piped back in or sent to a full disk.
- Size. Refusing an impossible change to 5,000 rules took 6 s. Shuffling 2,000 rules that overlap
  heavily, with 2,000 samples in a full firewall, took 48 s to plan.

### Bugs
1. **`--time-limit` doesn't end a run whose output is blocked, if standard error goes to the same
   place.**
   - Input: an empty firewall, 2,000 rules in RULES, and
     `reorder rules.json samples.json --time-limit 8s 2>&1 | (sleep 15; cat)`. A dry run does the
     same. So does the usual change with `--time-limit 2s`, in a terminal that's paused with Ctrl-S.
   - Right answer: it exits about a second after the limit at most. README.md says so, and NOTES.md
     says that the limit ends a wait "for a reader of the output". Without `2>&1`, it does.
   - What it did: it sent no more steps, but didn't exit until the output was read, after 15 s. In
     the terminal it ran until Ctrl-Q, at 10 s. A script that waits for the exit code waits too.
2. **A first read whose reply breaks off isn't tried again.**
   - Input: the first `GET /rules` gets a 200 whose connection closes after 40 bytes of the body.
     Every later call would succeed.
   - Right answer: it reads again and finishes. NOTES.md says "The first read is tried 6 times". It
     does try again if the connection closes before the headers, or if a reread breaks off this way.
   - What it did: one GET, and exit 3 with "the response was incomplete". `--export` does the same.
     A single 499, 501, 507, 520, 522 or 524 also ends the first read at its first try.

### Gaps for the owner to decide
README.md or NOTES.md allows each of these. Each was seen.
1. **With `--allow-no-etag`, `--time-limit` shortens the wait for a step, and the advised rerun can
   then remove the wrong rule.** The firewall holds ftp, ssh and sends no ETag. RULES is ssh, and
   `--settle` is 2s. The removal of ftp gets a 503 with `Retry-After: 3`, and lands after 4 s.
   - With no limit, the settle time starts after the Retry-After. The run exits with 0, leaving ssh.
   - With `--time-limit 1s`, it starts at the reply. The run exits with 4 after 2 s, and says to run
     it again. That run removes ftp and exits with 0. Then the first removal lands, and **takes out
     ssh, the sampled rule.**
   - The same happens if the firewall just takes 5 s to answer. With no limit the run waits for the
     answer, but the limit cuts the call off and starts the settle time early.

   So a `--settle` that's long enough without a limit may be too short with one. Should the run wait
   as long as it would have, or say how long to wait before running it again?
2. **At the limit, a colleague's edit that the run has read goes unreported.** With `--base` and
   `--time-limit 2s`, a colleague adds a rule just as step 2 is accepted. The run rereads that list
   until the limit, and then says "3 steps to go" and "Run the command again to finish". But step 2
   was taken, and the list is off the plan, so that command can't finish it.
3. **The list can change after the window closes.** With `--time-limit 1s`, step 2's reply is lost
   and it lands 3 s later. The run has exited by then. Its error doesn't say that a step may still
   land.
4. **A full firewall may refuse an easy change.** With a limit of 2 rules, ssh, ftp to ftp, ssh is
   exit 1, though ftp could be taken out and put back on top. The other way round works.
5. **`--base` doesn't notice a default that became allow before the run.** The dry run shows the
   usual plan, with no warning.
6. **A run can read a list that matches the file, and still exit with 4.** That happens if the list
   is someone else's tenth edit, or if the default action changed during the last step. The ticket
   for `--time-limit` says that such a run exits with 0.
