# Notes

## Rules that must always hold
1. A sample that the old and new lists treat alike gets that treatment at every step. Unless the
   warning about room has been printed, no step takes the file's treatment away from any
   connection, sampled or not.
2. When the command says that it's done, the firewall's list matches the file exactly, in order.
3. If no safe plan is found, nothing is changed. "Nothing was changed" is only said if no step could
   have been taken, and no list that was read differs from the first that this run read.
4. A lost reply never makes a change happen twice, or at a position that has shifted.
5. Every step carries, in If-Match, the strong ETag of the list that it was checked against. Only
   `--allow-no-etag` lets one go without, and rules 1 and 4 then run the risks that README.md gives.
6. Every step that's sent to the firewall is printed.
7. A run that stops partway can be finished by running it again, within the limits that README.md
   gives. With `--base`, that's by the same command, if nothing else has changed.
8. After an error reply with Retry-After, the run makes no call until that time is up. If the reply
   has a Date, that wait doesn't depend on the local clock.
9. With `--base`, every step sent is the plan's next one for the list last read. None is sent for a
   list that's off the plan.
10. `--export` changes nothing, and prints nothing on standard output but the list.
11. With `--time-limit`, no step is sent after the time is up. A run that the limit doesn't stop
    takes the same steps, and prints the same lines, as it would without the option.
12. `--time-limit` never shortens the wait for a step with no ETag that may still land, except by
    cutting off its call and so missing a Retry-After.

## Other rules

### Rules and samples
- An unknown field is refused, in the files and in the firewall's list. So is a network with bits
  set after its prefix, such as 10.1.2.3/8.
- Rules are compared by value, so 10.0.0.5 equals 10.0.0.5/32, which is how it's sent.
- A rule with ports never matches icmp.
- The firewall may hold a rule for ::ffff:10.0.0.1. In listing the samples that change, and in
  judging someone else's edit, such a rule is taken to match nothing.

### Planning
- The old list is BASE, or else the one that the run first read, however often it replans.
- The size limit that was first read is kept for the whole run. If it's lowered, the run stops at an
  insertion that's refused, and a rerun plans for the new limit.
- A sample that's meant to change does so once in a plan, and never changes back.
- The rules that move are chosen without looking at the samples, and no other rule is taken out to
  make room. So with no free place, it may refuse to swap a sampled rule with the unsampled one
  below it.
- A file with more rules than the limit is refused with no search, unless the firewall is over its
  limit too and no rule has to go in. A rule that a temporary one stands for has to go in.
- The search for an order gives up after 20,000 dead ends, or once its order has put in and taken
  out as many temporary rules for nothing.
- If there's room, a temporary rule is used even where no sample needs it. It's named reorder-tmp-N,
  with a number that neither list uses, and an export warns of every name that begins that way.
- A later run reuses or removes any temporary rule that was left. One that's a copy of several rules
  stands for whichever leaves the plan needing the least room, and then the fewest steps.

### Steps and reads
- An ETag is strong unless it's blank, is `*`, or begins with `W/` or `w/`. It needn't be in quotes.
  None is needed to find that the list matches the file, or that there's no safe plan.
- A redirect, a 408 or a 499 counts as a lost reply, as a 5xx does. The settle time starts after any
  Retry-After.
- A step is tried up to 10 times after a lost reply, a 409, a 412 or a 429, and is printed each
  time. Any other refusal stops the run.
- If a step that the firewall accepted doesn't show in time, the run stops, unless someone else has
  made the list match the file or, with `--base`, taken it further along the plan.
- The first read is tried up to 6 times, for the failures that README.md allows, but the run stops
  at once if Retry-After asks for more than about a minute in all.
- Once the settle time is up, or after a 4xx, the run has up to 6 more tries to read the list. It
  waits out each Retry-After between them, however long, and stops at once if the last try fails.
- If the output can't be written, as after `| head`, the run waits for the step that's on its way,
  and sends no other. It still exits with 0 if that step was the last, and a list that's off the
  plan is still exit 5 or 4.
- A run that stops doesn't undo its steps. It exits with 4 once it has read a list that differs from
  its first, even if someone else made the change.

### Other editors
- Replanning keeps the rest of the plan if the list is as it was before the step or should be after
  it. Without `--base`, any other list gets a new plan, which removes a rule that someone else has
  added. But the run stops at their tenth edit.
- Without `--base`, a run that stops on reading someone else's edit reports that edit alone, and the
  first protected sample that it changed. It does so too if the edit hid an accepted step or came
  with a new default action.
- A step's own rule is left out of the differences by its name, even if someone else edited or moved
  it. If that leaves no difference to print, the error names the rule.

### With `--base`
- With no safe plan, a list that equals RULES is exit 0, one that equals BASE is exit 1, and any
  other is exit 5.
- A plan may pass through the same list twice. A run that finds the firewall there goes on from the
  later place, unless that list is BASE or its own step has just led to the earlier one.
- A step that may have been taken is waited for until its own list shows or the settle time is up.
  Only then is any other list judged. Finding one that's further along the plan doesn't count toward
  the limit of ten edits.

### With `--time-limit`
- A step whose call is cut off counts as a lost reply, so a run that stops there exits with 4 even
  for the first step, unless the call never left.
- Only a Retry-After stops a run before its time is up. The run's own pauses last until then.
- The steps to go include one whose reply was lost. They leave out one that was accepted, unless the
  list has been read since then. So a run may exit with 4 and "0 steps to go".
- A run that the limit stops exits with 0 if the last list that it could read matches the file and
  has the same default action, even if it was still waiting for its step to show. If that step had
  no ETag, the list has to match in a read made after the settle time, which gets a second.
- A dry run with steps to show exits with 3 if its time is up before it has printed them.
- The limit also ends a wait for a file that's a pipe, or for a reader of standard output. It
  doesn't cut short the differences, or the output of a run whose first list matches the file.
- While it waits past the limit for a step with no ETag, the run rereads as usual. If a reread's
  Retry-After outlasts the settle time and a second, it waits out the settle time without reading.
