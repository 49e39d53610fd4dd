# Notes

## Open questions about the spec
- **Which firewall?** SPEC.md names none, so README.md defines a small HTTP interface, and only
  src/firewall.stet speaks it. It supposes that a rule's name is unique in the list, and that the
  list may have a size limit. Without such limits no temporary rule is ever needed, and a safe plan
  always exists.
- **When is a temporary rule "needed"?** Whenever a rule has to go in while its name is still taken,
  even if no sample depends on it. That costs two more calls, and protects the traffic that nobody
  thought to sample.
- **How late can a call with a lost reply take effect?** The spec doesn't say, and repeating a
  removal that then lands twice would remove a second rule. We suppose 60 seconds, which `--settle`
  changes.

## Rules that must always hold
1. A sample that the old and new lists treat alike gets that treatment at every step.
2. When the command says that it's done, the firewall's list matches the file exactly, in order.
3. If no safe plan is found, nothing is changed.
4. A lost reply never makes a change happen twice, or at a position that has shifted.
5. Every step that's sent to the firewall is printed.
6. A run that stops partway can be finished by running it again.
