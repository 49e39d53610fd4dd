# Live Firewall Reorder

`reorder` changes the rules of a live firewall without cutting off the traffic that matters to you.

It's for a hosted firewall that uses the first rule that matches a connection, and whose HTTP
interface inserts or removes only one rule in each call. Moving a rule then takes several *steps*,
and the lists on the way could block your customers or let an intruder in.

You give the command the list that you want, and some *samples*. A sample is one connection that
matters, such as a customer's visit to your website. The command plans the steps, and checks every
list on the way. A sample that the old and new lists both allow, or both deny, is *protected*: it
gets that treatment at every step. If no safe plan is found, nothing is changed.

## Trying it
Build the program, which goes in tmp/main, and start the demo's firewall:

    $ stet build
    $ python3 demo/firewall.py 8080 demo/live.json

That firewall holds the rules `block`, `ssh` and `web`, and demo/rules.json has `web` first. Make
that change from another terminal:

    $ export FIREWALL_URL=http://127.0.0.1:8080 FIREWALL_TOKEN=demo
    $ tmp/main demo/rules.json demo/samples.json
    Sample visitor changes from deny to allow.
    Planned 4 steps.
    insert 1 reorder-tmp-1: allow tcp from any to 10.0.0.5/32 port 443 (temporary)
    remove 4 web: allow tcp from any to 10.0.0.5/32 port 443
    insert 1 web: allow tcp from any to 10.0.0.5/32 port 443
    remove 2 reorder-tmp-1: allow tcp from any to 10.0.0.5/32 port 443 (temporary)
    The firewall's list matches the file.

The first line names the one sample that the new list treats differently. Each step is then printed
with its position, just before it's sent. Two rules can't have the same name, so a *temporary rule*
keeps the website open while `web` moves.

## The files
The first file, RULES, has the list that you want, from the top down:

    [{"name": "web", "action": "allow", "protocol": "tcp",
      "source": "any", "destination": "10.0.0.5", "ports": "443"}]

The second, SAMPLES, has the connections that matter:

    [{"name": "customer", "protocol": "tcp",
      "source": "203.0.113.7", "destination": "10.0.0.5", "port": 443}]

Both are JSON. Every field is required, except that an icmp sample has no port.

| Field | In a rule | In a sample |
|-|-|-|
| `name` | unique in the list | for messages |
| `action` | `allow` or `deny` | |
| `protocol` | `tcp`, `udp`, `icmp` or `any` | `tcp`, `udp` or `icmp` |
| `source`, `destination` | an IPv4 or IPv6 address or network, or `any` | an address |
| `ports` | the destination's: `"443"`, `"8000-8080"` or `"any"` | |
| `port` | | the destination's, as a number |

A rule's source or destination can't lie wholly inside `::ffff:0:0/96`, since a firewall may apply a
rule for ::ffff:10.0.0.1 to nothing. Write it as IPv4. Wider networks such as `::/0` are valid.

## Options and exit codes
    tmp/main RULES SAMPLES [options]
    tmp/main --export

FIREWALL_URL and FIREWALL_TOKEN say how to reach the firewall. One on another machine needs an https
URL.

| Option | What it does |
|-|-|
| `--dry-run` | It prints the plan, and changes nothing. |
| `--base BASE` | It names the list that RULES was written for, and stops at anyone else's edit. |
| `--time-limit TIME` | It stops the run after this long, such as `30m`. |
| `--settle TIME` | It gives the longest that a step may take to show in the list. The default is 60s. |
| `--allow-no-etag` | It sends steps to a firewall that has no strong ETags, at some risk. |
| `--export` | It prints the live list as a rules file, and changes nothing. |

| Exit code | Meaning |
|-|-|
| 0 | The list matches the file, a dry run found a plan, or the list was exported. |
| 1 | No safe plan was found. Nothing was changed. |
| 2 | A file, an option or a setting is wrong. Nothing was changed. |
| 3 | The firewall couldn't be read or reached, or sent no strong ETag, or turned the first step away with a 4xx, or the output couldn't be written, or `--time-limit` stopped the run. Nothing was changed. |
| 4 | The run stopped partway, and may have left temporary rules. |
| 5 | With `--base`, the list isn't on the plan. Nothing was changed. |

After exit 4, run the command again to finish, unless the error asks for a fresh export or warns
that this would undo someone's edit. [Known limits](#known-limits) has two more exceptions.

## How it plans
New rules go in from the top down, and then old ones come out from the bottom up. A rule that moves
or is edited goes in as a temporary copy until its name is free. That order protects every
connection, sampled or not. If the firewall is too full for it, the command searches for an order
that protects the samples, and warns that it's short of room.

A rerun reuses the temporary rules that it finds, and needs no more room than the run that stopped,
even if some rules differ only by name. That can't be promised in two cases, unless it has `--base`:
- The run that stopped was short of room. The rerun then searches afresh, and may take a temporary
  rule for a copy of another rule that's alike. So it may choose another order, or find none.
- The lists have over about 500 differences, when the rerun may move more rules than need be.

A plan to reverse 5,000 rules with 5,000 samples takes about 4 s, or 18 s with only one place free.
Planning slows as more rules match each sample. In a full firewall, 1,000 rules that overlap heavily
take 1 to 6 s with 1,000 samples, and twice as many of both take 8 times as long. With `--base`,
finding a list's place among 20,000 steps takes a second or so.

## Tying a change to the list that it was written for
A plain run makes the list match the file, and so undoes whatever a colleague has done since the
file was written. If an edit during the run stops it, as by changing how a protected sample is
treated, it prints the differences and names such a sample:

    Added incident: deny any from 203.0.113.7/32 to any
    reorder: someone else changed the list, and no safe plan was found from there. Sample admin changed from allow to deny. The list may be partly changed. Running again will undo the edit unless it's first put into RULES.

To stop at any edit instead, export the list, and name that export as the base:

    $ tmp/main --export > base.json
    $ cp base.json rules.json                                             # then edit rules.json
    $ tmp/main rules.json demo/samples.json --base base.json --dry-run    # have this approved
    $ tmp/main rules.json demo/samples.json --base base.json

To go back afterward, swap the two files:

    $ tmp/main base.json demo/samples.json --base rules.json

`--export` prints the live list as a rules file, one rule on each line. It needs no ETag, and takes
no files or other options. Temporary rules and rules inside `::ffff:0:0/96` are exported as they
are, each with a warning on standard error. BASE is read like RULES, except that it may have rules
inside that range.

With `--base`, the plan is the one for a firewall that holds BASE, and BASE is the old list for the
samples. A list is *on the plan* if it equals BASE, RULES, or the list after one of the steps. From
such a list, the run takes just the remaining steps, so the same command finishes a run that was
stopped or killed. Otherwise it sends no more steps, undoes nothing, and prints the differences:

    Added incident: deny any from 198.51.100.9/32 to any
    Edited web: allow tcp from any to any port 8443
    Removed ftp: allow tcp from any to any port 21
    The order of the rules has changed.

If that's the first list it reads, these are the differences from BASE, and it exits with 5. During
the run they're from the list before the step, leaving out that step's own rule, and it exits with
4. There, a list that's earlier on the plan stops it too.

**To recover after someone's edit,**
1. Take a fresh export as the new base. Keep the old one, since comparing them shows all that has
   changed.
2. Put the colleague's changes into RULES. Leave out any reorder-tmp rules, and the run will remove
   them. A rule that a stopped run was moving may be missing from the export, so keep it in RULES.
3. Do the dry run again, and then the run.

To give up a change that stopped partway, use a fresh export as the base and the old base as RULES.

**A base has these limits:**
- The default action isn't in an export, so a change to it before the run goes unnoticed.
- The plan is made again by each run. A changed limit, default action or samples file can change
  it, so it may not be the one that was approved, and a stopped run's list may be off it.
- An edit that leaves the list on the plan may pass for the command's own.
- Going back is a change like any other, so in a full firewall it may have no safe plan. And a rule
  inside `::ffff:0:0/96` has to be rewritten as IPv4 before an export can serve as RULES.

## Stopping when the maintenance window closes
`--time-limit TIME`, such as `--time-limit 30m`, counts from when the command starts. Without it,
there's no limit. When the time is up, the run sends no more steps, and stops within about a second,
even if it's waiting on the firewall. Planning isn't interrupted, and nor is a write to a blocked
standard error. If the firewall asks for a wait that would end after the time is up, the run stops
at once:

    reorder: the firewall asked for a wait of 3600s, which would end after the --time-limit, with 2 steps to go. The list may be partly changed. Run the command again to finish.

It exits with 3 if nothing has changed, and with 4 if something has or a step may still land. Being
late doesn't keep a run that has finished from exiting with 0, and exits 1 and 5 are as usual.
The option works with `--base`, with `--allow-no-etag` and in a dry run, but not with `--export`.

**A stopped run undoes nothing.** It may leave temporary rules or, when room is short, leave a rule
out until the next run. And a step that was sent in time may still land afterward, so leave a margin
before the window closes.

**With `--allow-no-etag`, a run can outlast its limit.** If the step that it has just sent had no
strong ETag and may still land, it waits until that step shows or the settle time is up, and sends
no other. Otherwise the next run could send the step again, and remove the wrong rule. The settle
time starts after the step's Retry-After, however long. If the limit cut the call off, it starts
when the call would have timed out, 10 s after it began. One last read may then take a second more.

The run says how long it will wait, unless it's waiting for a last step that the firewall accepted.

## The firewall's interface
Positions count from 1. Each call has the token as `Authorization: Bearer`.

| Call | What it does |
|-|-|
| `GET /rules` | Returns the current `{"default": "deny", "max_rules": 100, "rules": […]}`. `default` is for connections that no rule matches, and `max_rules` is optional. |
| `POST /rules/N` | Inserts the rule in the body at position N, unless its name is taken or the list is full. |
| `DELETE /rules/N` | Removes the rule at position N. |

### Lost replies
A 4xx has to mean that nothing was done. After a lost reply or any other error, even a 503 with
Retry-After, the step may still land. So the command rereads the list until it sees the change or
the settle time is up, and then replans.

If an error reply has Retry-After, the command makes no call until that's up, even past the settle
time. After a step, it announces any wait of over a minute. A date there is counted from the reply's
Date, or by the local clock if it has no valid one. One that comes to no wait is ignored.

### ETags
An ETag is the header by which a firewall names one version of its list. If the list comes with a
strong one, each step sends it back in `If-Match`, and expects 412 if it's out of date.

**A step is only sent if its list came with a strong ETag,** since nothing else can stop a position
from shifting between a read and a step. Otherwise the run stops before that step, and a dry run
says that it would. A weak ETag counts as none.

`--allow-no-etag` sends such steps anyway, and still uses a strong ETag whenever one comes. A step
may then remove the wrong rule or insert at the wrong place, and so cut off even a sample:
- if someone else edits the list between a read and the step, or
- if a step lands after the settle time, which may be after the command has exited with 0.

The command can't tell when either will happen. So with that option, let only one person edit at a
time, give `--settle` the firewall's longest delay, and after killing a run, wait that long before
the next.

## Known limits
- `--time-limit` doesn't end a run whose standard error is blocked too, as in a paused terminal. The
  run sends no more steps, but doesn't exit until its error has been read.
- If the firewall accepts the plan's last step and is slow to show it, the run may wait in silence.
  With no strong ETag, it does so even past `--time-limit`.
- `--time-limit` may cut off a step's call, and so miss a Retry-After that asked for longer than the
  run then waits.
- The first read isn't tried again if its body breaks off, or for a status other than 408, 429, 500,
  502, 503 or 504.
- A list can't be read if it takes over 10 s to arrive, or if its end is only marked by an https
  connection closing without a TLS close alert.
- A run can read a list that matches the file and still exit with 4, if that list is someone else's
  tenth edit or has a changed default action.
- A firewall that's over its size limit, and holds a temporary rule, may get exit 1 where one
  removal would do.
- "Run the command again" is also printed when a missing ETag stops a run, though the next run needs
  a strong ETag or `--allow-no-etag`. And it's printed when `--time-limit` stops a run that has read
  a colleague's edit. A plain rerun undoes that edit.

## What's proved, and what's only tested
The proofs are about the lists that the command reads and the calls that it makes. They don't show
that a run ends, or that it can't panic. They assume that the default action doesn't change.

These things are proved of the plan:
- Each step that's sent keeps the samples that the old and new lists treat alike, when it's applied
  to the list that was last read. This holds because every plan is checked at run time, and that
  check is proved to accept exactly the safe plans.
- Until the warning about room is printed, each step leaves every possible connection's treatment
  as it is, or gives it the file's. So traffic that nobody sampled is protected too.
- A plan that needs no such warning is always found if the firewall has no size limit, or if the old
  list leaves more free places than the file has rules. With `--base`, the old list is BASE.
- A rule matches a connection exactly when the protocol fits, the port is in its range, and each
  address is of its network's family and has its prefix. That's for valid networks, and reading one
  from text is proved to give no others. A sample's ::ffff:10.0.0.1 counts as 10.0.0.1.
- No rule that's accepted from RULES has a source or destination wholly inside `::ffff:0:0/96`.

These are proved of a run:
- No step is sent in a dry run, or before a safe plan has been found.
- Without `--allow-no-etag`, a step is only sent if the list that it was checked against has a
  strong ETag. With or without it, the call has that list's strong ETag, if any, in `If-Match`.
  Taking the ETag from the firewall's reply is only tested.
- The list is read again between any two steps. A step is only sent once its line has been written
  to the output, and as at most one HTTP call.
- Unless a step got a 4xx or never left, a run with no `--time-limit` neither sends another nor
  exits until the list shows that step or the settle time is up.
- With `--time-limit`, a step is only sent if, once its line was printed, the clock showed time
  left. Its HTTP call is given no more than the time that's then left.
- Once a step has been sent, the run pauses before its next call whenever a reply asks for a wait.
  That the pause lasts as long as Retry-After says, and that the first read obeys it too, are only
  tested.
- Outside a dry run, it only succeeds once the list that was last read equals the file's, in order.
  With `--time-limit`, later reads may have failed.
- If a run tries any step and then says "Nothing was changed", each step got a 4xx or never left,
  and every list that it read had the same rules.
- With `--base`, each step that's sent is the next one, for the list last read, of the plan that was
  made for BASE. So none is sent for a list that's off the plan.
- With `--base`, a first list is never refused as being off the plan if it equals RULES, or if the
  plan that this run made for BASE passes through it.
- `--export` sends no step, and writes nothing to standard output until it has read the list.

These things are only tested:
- The files and the firewall's list are read correctly, and the exit codes and messages are right.
- A step's HTTP call has the right method, position and rule.
- The run stops if someone changes the default action.
- Less room is enough: a free place for each rule that's new, edited or moved, and one more. Over
  about 500 differences, more rules may be moved than need be.
- The search in a nearly full firewall finds plans, though it may miss one that exists. Its plans
  also suit a firewall that applies a rule for ::ffff:10.0.0.1 to 10.0.0.1.
- A step is judged by a list read after its wait, and an accepted one is never sent again.
- The list last read is still the live one. That rests on the firewall obeying `If-Match`, or with
  `--allow-no-etag` on changes landing within the settle time. It's simulated with lost replies,
  late changes, kills and two runs at once.
- `--time-limit` stops a run promptly, counts the steps to go, and changes nothing in a run that it
  doesn't stop. The HTTP client keeps to the time that a call is given.
- A run with `--time-limit` still waits for a step that may have been taken. If that step had no
  strong ETag, it does so even past the limit, and for the rest of a call that was cut off.
- Another run finishes one that stopped, with `--base` or without, and needs no more room.
- A Retry-After date asks for the same wait on any local clock.
- An export reads back as the same list, the right differences are printed, and an error names the
  right sample.
- With `--base`, a run goes on from a list that's further along the plan, and stops at one that's
  earlier.
- Large lists are planned in seconds, at the sizes that the scripts in test/ try.

## Working on it
`stet prove` checks the proofs, and `stet test --scripts` runs all the tests. NOTES.md has the rules
that must always hold, and the finer ones that this page leaves out.

| Where | What's there |
|-|-|
| src/main.stet | It reads the options and the files, makes the first plan, and reports a failure. |
| src/planner.stet | It proposes a plan, by way of layout.stet, pairing.stet and search.stet. |
| src/safety.stet | It says what a safe plan is, and checks each one. |
| src/runner.stet | It sends the steps, and judges the list after each. |
| src/rereading.stet | It waits for a step to show. overtime.stet does so past `--time-limit`. |
| src/firewall.stet | It makes the HTTP calls. |
| src/main.tests, src/tests/ | They run the command against a fake firewall, with a file for each subject. |
| test/ | These scripts run the built program against the demo's firewall, at large sizes and in real time. |
