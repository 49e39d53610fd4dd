# Reviews

## 2027-01-07, at d027170
Two small bugs were found. Neither changes the list wrongly. The first gap below can, and matters
more than either.

Unless a case says otherwise, the default is deny and ETags are strong. The firewall holds ftp, ssh,
web, which allow tcp on ports 21, 22 and 443. RULES is web, ftp, ssh, and the one sample is to
port 22.

### What was tried
The built program was run against a scripted firewall on loopback. https wasn't tried.
- About 27,000 random changes of up to 900 rules, with 0 to 2 spare places. For 15,000 of
  them, any plan was carried out and each list on the way was checked by a separate matcher. About
  280,000 dry runs were started from partway through a plan. No sample was disturbed, and each of
  those reruns found a plan.
- Lost, late, stalled and cut-off replies, a redirect, odd ETags, and Retry-After as a date or a
  huge number. A colleague's edit at several steps, with and without `--base`. Signals, a suspended
  process, blocked output, and odd values of `--time-limit`.
- Odd JSON, addresses, ports and names, and an export piped back in or sent to a full disk.
- Size. Refusing an impossible change to 5,000 rules took 6 s. Shuffling 2,000 rules that overlap
  heavily, with 2,000 samples in a full firewall, took 48 s to plan.

### Bugs
1. **`--time-limit` doesn't end a run whose output is blocked, if standard error goes to the same
   place.**
   - Input: an empty firewall, 2,000 rules in RULES, and
     `reorder rules.json samples.json --time-limit 8s 2>&1 | (sleep 15; cat)`. A dry run does the
     same. So does the usual change with `--time-limit 2s`, in a terminal that's paused with Ctrl-S.
   - Right answer: it exits about a second after the limit at most. README.md says so, and NOTES.md
     says that the limit ends a wait "for a reader of the output". Without `2>&1`, it does.
   - What it did: it sent no more steps, but didn't exit until the output was read, after 15 s. In
     the terminal it ran until Ctrl-Q, at 10 s. A script that waits for the exit code waits too.
2. **A first read whose reply breaks off isn't tried again.**
   - Input: the first `GET /rules` gets a 200 whose connection closes after 40 bytes of the body.
     Every later call would succeed.
   - Right answer: it reads again and finishes. NOTES.md says "The first read is tried 6 times". It
     does try again if the connection closes before the headers, or if a reread breaks off this way.
   - What it did: one GET, and exit 3 with "the response was incomplete". `--export` does the same.
     A single 499, 501, 507, 520, 522 or 524 also ends the first read at its first try.

### Gaps for the owner to decide
README.md or NOTES.md allows each of these. Each was seen.
1. **With `--allow-no-etag`, `--time-limit` shortens the wait for a step, and the advised rerun can
   then remove the wrong rule.** The firewall holds ftp, ssh and sends no ETag. RULES is ssh, and
   `--settle` is 2s. The removal of ftp gets a 503 with `Retry-After: 3`, and lands after 4 s.
   - With no limit, the settle time starts after the Retry-After. The run exits with 0, leaving ssh.
   - With `--time-limit 1s`, it starts at the reply. The run exits with 4 after 2 s, and says to run
     it again. That run removes ftp and exits with 0. Then the first removal lands, and **takes out
     ssh, the sampled rule.**
   - The same happens if the firewall just takes 5 s to answer. With no limit the run waits for the
     answer, but the limit cuts the call off and starts the settle time early.

   So a `--settle` that's long enough without a limit may be too short with one. Should the run wait
   as long as it would have, or say how long to wait before running it again?
2. **At the limit, a colleague's edit that the run has read goes unreported.** With `--base` and
   `--time-limit 2s`, a colleague adds a rule just as step 2 is accepted. The run rereads that list
   until the limit, and then says "3 steps to go" and "Run the command again to finish". But step 2
   was taken, and the list is off the plan, so that command can't finish it.
3. **The list can change after the window closes.** With `--time-limit 1s`, step 2's reply is lost
   and it lands 3 s later. The run has exited by then. Its error doesn't say that a step may still
   land.
4. **A full firewall may refuse an easy change.** With a limit of 2 rules, ssh, ftp to ftp, ssh is
   exit 1, though ftp could be taken out and put back on top. The other way round works.
5. **`--base` doesn't notice a default that became allow before the run.** The dry run shows the
   usual plan, with no warning.
6. **A run can read a list that matches the file, and still exit with 4.** That happens if the list
   is someone else's tenth edit, or if the default action changed during the last step. The ticket
   for `--time-limit` says that such a run exits with 0.

## 2027-01-07, second review, at 8a30b46
One bug was found, and it's only slowness. Nothing that was tried disturbed a sample or ended with
the wrong list. The code hasn't changed since the review above, so its bugs and gaps are still open.
The usual case is the same as there.

### What was tried
The built program was run against a scripted firewall on loopback, mostly where that review didn't
look.
- https: a good certificate, an untrusted one, one for another host, a dropped handshake, and a
  step's handshake that outlasts `--time-limit`. That step was never sent.
- Replies that are chunked, gzipped, slow, preceded by a 1xx, or ended by closing the connection.
  A FIREWALL_URL with a path or a query, proxy settings, odd tokens, and a closed standard output.
- About 95,000 random changes of up to about 10 rules, with 0 to 3 spare places. They were rich in
  rules that differ only by name, and some had swapped names, a mapped rule or a reorder-tmp name.
  A separate matcher checked each list of each plan, reading a mapped rule both ways. About 500,000
  dry runs were started from partway, and each found a plan.
- Moving or editing 100 to 1,000 of 3,000 rules, with just the room that README.md calls enough.
  Editing every rule of a full list, up to 5,000.
- Two runs at once with different files, a limit that's lowered during a run, a name twice in the
  live list, files that are empty, cut short or doubled, and mistyped options.

### Bug
1. **Editing many overlapping rules in a firewall that's short of room takes minutes to plan.**
   - Input: the firewall holds r0 to r999, and `max_rules` is 1000. Rule rN allows tcp from any to
     any on ports 1 to 2000+N. RULES is the same list, with every source changed to 10.0.0.0/8. There
     are 1,000 tcp samples, from 10.1.2.3 to 10.0.0.9 on ports 1 to 1000. Run with `--dry-run`.
   - Right answer: a plan in seconds. README.md says that "in a full firewall, 1,000 rules that all
     match 1,000 samples take about 6 s". On the same machine, reversing these rules took 8 s,
     renaming them all took 7 s, and this edit with no `max_rules` took 0.14 s.
   - What it did: it took **368 s** to print a plan, and 365 s with 100 places free. With 250 rules
     and samples it took 1.6 s, and with 500 it took 25 s, so twice the size takes 15 times as long.
     1,000 rules with only 100 samples took 35 s. `--time-limit` doesn't interrupt planning, so
     this can use up a maintenance window.
   - It takes heavy overlap. Editing 5,000 rules that each match one sample took 5 to 8 s.

### Gaps for the owner to decide
README.md and NOTES.md don't rule these out. Each was seen.
1. **The advised rerun can cut off traffic that the stopped run would have protected,** if two rules
   in RULES differ only by name. The firewall holds ssh (22) and web (443), with a limit of 4. RULES
   is ssh (22), web (now 22), https (443).
   - The plan has 5 steps and no warning, and port 443 stays open throughout.
   - Stop it after step 1, as with a 403, and run it again. The rerun doesn't reuse reorder-tmp-1,
     and makes reorder-tmp-2 for the same rule. It then warns that it's short of room, and **closes
     port 443 for three steps.** The warning comes too late to act on, unless a dry run is done first.
   - With `--base`, the rerun of a like case kept to the first plan.
2. **A Retry-After date is judged by the local clock, and not by the reply's Date.** The firewall's
   clock is 10 s behind, and step 2 gets 429 with a date 5 s after its Date. The run takes that as
   no wait, uses all 10 tries within a few milliseconds, and exits with 4, leaving a temporary rule.
   `Retry-After: 0` for half a second does the same, though a 429 with no Retry-After gets a second
   between tries. With a clock that's an hour ahead, those 5 s are taken as 3,605 s.
3. **A plain run's error doesn't say that running it again removes a colleague's block.** Just before
   step 2, a colleague puts a rule on top that denies the sample's source. The run rightly stops,
   but says "no safe plan was found from there" and "Run the command again to finish". It names
   neither the rule nor the sample. That rerun removes the block, and exits with 0.
4. **Two kinds of firewall can't be used, and README.md doesn't say so.** Each is exit 3.
   - One whose list takes over 10 s to arrive. No option raises that.
   - One that ends its list by closing an https connection with no Content-Length and no TLS close
     alert. The same reply works over http. The error advises setting
     `Request.allow_close_delimited`, which a user can't do.
