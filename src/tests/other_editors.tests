// Someone else changes the firewall during a run.
import json
import server/scenarios { FakeResponse, Peers, run_command, start_command, wait, write_file }
import ../examples { rule }
import ../main { command, reorder, reorder_from_base, with_base, with_firewall, with_move }
import ../policy { Rule, Sample, treatment }
import ./fake_firewall { Edit, FakeFirewall, retry_after }
import ./lists {
  StepNumber, admin, admin_block, after_move, before_move, dns, ftp, incident, incident_line,
  lists_on_plan, move_changes, new_rules, old_rules, open_ssh, open_web, web, web_copy,
}
import ./messages { differences_in }

with scenarios, Peers = FakeFirewall { rules: old_rules() }

// ## With no base, the run replans

test "when someone else's rule shifts the positions, it replans" {
  with_firewall(() => {
    Peers.mishaps[each(0..6)] = :edit_after(Edit { on_top: rule("ntp allow udp any any 123") })
    run = reorder()
    expect run.exit_code == 0 and run.stdout.contains("Someone else changed the list.")
    expect Peers.rules == new_rules() and Peers.changes.size == 7
  })
}

test "a colleague's block of no sample is removed, and isn't printed as a difference" {
  with_move(() => {
    Peers.mishaps[1] = :edit_before(Edit { on_top: incident() })
    run = reorder()
    expect run.exit_code == 0 and run.stderr == "" and differences_in(run).is_empty()
    expect Peers.rules == after_move()
  })
}

test "if someone else's rule uses up the room, it warns before it goes on" {
  with_firewall(() => {
    Peers.max_rules = 6
    Peers.mishaps[0] = :edit_after(Edit { on_top: rule("ntp allow udp any any 123") })
    run = reorder()
    (before, after) = run.stdout.cut_text("only the samples are protected on the way.\n")
    expect before.count("\ninsert ") == 1 and before.count("\nremove ") == 0 and after is not none
    expect run.exit_code == 0 and Peers.rules == new_rules()
  })
}

test "after someone else's edit, it goes on from an accepted step only if that step shows" {
  with_firewall(() => {
    step = each(0..6)
    lands = each(false, true)
    accepted = FakeResponse { status: 202 }
    Peers.mishaps[step] = if lands {
      :answer_then_land(accepted, 10s)
    } else {
      :answer_only(accepted)
    }

    process = start_command(command())
    wait(5s)
    Peers.rules.push(rule("ntp allow udp any any 123"))

    exit_code = process.wait_for_exit(2m)
    if lands {
      expect exit_code == 0 and Peers.rules == new_rules() and Peers.writes == 7
    } else {
      expect Peers.writes == step + 1 and exit_code == 4
      expect process.stderr().contains("accepted the step")
    }
  })
}

test "a new plan's first step has ten tries of its own" {
  with_firewall(() => {
    before = each(0..=9)
    after = each(1, 9, 10)
    for write in 0..=before + after {
      Peers.mishaps[write] = :answer_only(FakeResponse { status: 429 })
    }

    Peers.mishaps[before] = :edit_after(Edit { on_top: rule("ntp allow udp any any 123") })
    expect reorder().exit_code == if after < 10 { 0 } else { 4 }
    expect Peers.writes == before + after + Peers.changes.size
  })
}

// ## With no base, an edit that stops the run is reported

const undo_text = "The list may be partly changed. "
  + "Running again will undo the edit unless it's first put into RULES.\n"

test "when someone else changes a protected sample's treatment, it stops" {
  with_firewall(() => {
    Peers.mishaps[1] = :edit_after(Edit { on_top: rule("emergency deny any any any any") })
    run = reorder()
    expect run.exit_code == 4 and run.stderr.contains("someone else changed the list")
    expect Peers.writes == 2
  })
}

test "a colleague's block that stops the run is printed, and stays once it's put into RULES" {
  with_move(() => {
    Peers.mishaps[1] = :edit_before(Edit { on_top: admin_block() })
    run = reorder()
    expect run.exit_code == 4 and Peers.writes == 2
    expect run.stdout.ends_with("\nAdded incident: deny any from 203.0.113.7/32 to any\n")
    expect run.stderr
      == "reorder: someone else changed the list, and no safe plan was found from there. "
        + "Sample admin changed from allow to deny. {undo_text}"

    Peers.kept = [:deny]
    write_file("rules.json", json.encode([admin_block()] + after_move()))
    expect reorder().exit_code == 0 and Peers.rules == [admin_block()] + after_move()
    expect Peers.changes.all(change => not change.contains("incident"))
  })
}

test "a block that a colleague lifts from a sample is reported, and isn't put back" {
  with_move(() => {
    Peers.rules.insert(0, admin_block())
    Peers.kept = [:deny]
    write_file("rules.json", json.encode([admin_block()] + after_move()))
    Peers.mishaps[1] = :edit_before(Edit { rules: [web_copy()] + before_move() })
    run = reorder()
    expect run.exit_code == 4 and Peers.writes == 2
    expect differences_in(run) == ["Removed incident: deny any from 203.0.113.7/32 to any\n"]
    expect run.stderr.contains("Sample admin changed from deny to allow.")
  })
}

type Meddling = block_admin | add_rule | revoke_ssh | revoke_ftp | edit_web | reverse_all

fn meddle(edit rules: List<Rule>, meddling: Meddling) {
  match meddling {
    :block_admin => _ = rules.push_unique(admin_block())
    :add_rule => _ = rules.push_unique(dns())
    :revoke_ssh => rules.retain(one => one.name != "ssh")
    :revoke_ftp => rules.retain(one => one.name != "ftp")
    :edit_web => for edit one in rules {
      if one.name == "web" { one = rule("web deny tcp any any 1-443") }
    }
    :reverse_all => rules.reverse()
  }
}

// The edit is made to the list before the step, so one that comes after the step also undoes it.
test "whatever edit stops a run, it prints what a run with a base does, and advises no plain rerun" (
  step: StepNumber,
  meddlings: List<Meddling>,
  is_after_step: Bool,
  is_full: Bool,
) {
  var edited = copy lists_on_plan()[step]
  for meddling in meddlings { meddle(edit edited, meddling) }
  if lists_on_plan().has(edited) { return }

  with_base(() => {
    if is_full { Peers.max_rules = max(edited.size, 4) }
    runs = ["", "--base base.json"].map(option => {
      Peers.make_edit(Edit { rules: before_move() })
      Peers.mishaps[Peers.writes + step] = if is_after_step {
        :edit_after(Edit { rules: edited })
      } else {
        :edit_before(Edit { rules: edited })
      }

      reorder(option)
    })

    is_cut_off = treatment(edited, :deny, admin()) == :deny
    if runs[0].exit_code == 0 {
      expect not is_cut_off and differences_in(runs[0]).is_empty()
      return
    }

    expect runs[0].exit_code == 4 and runs[0].stderr.ends_with(undo_text)
    expect differences_in(runs[0]) == differences_in(runs[1])
    expect runs[0].stderr.starts_with(runs[1].stderr.cut('.').0)
    expect runs[0].stderr.contains("Sample admin changed from allow to deny.") == is_cut_off
  })
}

test "it doesn't fight another editor forever" {
  with_firewall(() => {
    for n in 0..20 {
      Peers.mishaps[n] = :edit_after(Edit { on_top: rule("n{n} allow udp any any 123") })
    }

    run = reorder()
    expect run.exit_code == 4 and run.stderr.contains("keeps changing") and Peers.writes == 10
  })
}

test "the tenth edit is reported too, and so is one that comes with a new default action" {
  with_move(() => {
    Peers.etags = :absent
    last = each(9, 0)
    for n in 0..=last {
      Peers.mishaps[n] = :edit_after(Edit { on_top: rule("n{n} allow udp any any 123") })
    }

    process = start_command(command())
    wait(1s)
    if last == 0 { Peers.make_edit(Edit { default: :allow }) }
    expect process.wait_for_exit(1h) == 4 and process.stderr().ends_with(undo_text)
    expect process.stdout().ends_with("\nAdded n{last}: allow udp from any to any port 123\n")
  })
}

test "once it has read a different list, it never says that nothing was changed" {
  with_firewall(() => {
    Peers.etags = :strong
    Peers.mishaps[0] = each(
      // Another run took this step.
      :edit_before(Edit { on_top: Rule { ..web(), name: "reorder-tmp-1" } }),
      :edit_before(Edit { on_top: rule("ntp allow udp any any 123") }),
      :edit_before(Edit { on_top: rule("emergency deny any any any any") }),
      :answer_then_land(retry_after(1, status: 429), 0s),
    )
    Peers.mishaps[1] = :answer_only(FakeResponse { status: 403 })
    run = reorder()
    expect run.exit_code == 4 and run.stderr.contains("The list may be partly changed.")
  })
}

// ## With a base, any edit that's off the plan stops the run

fn fresh_export_text(changed: Str = "the list") -> Text {
  "reorder: someone else changed {changed}. The list may be partly changed. "
    + "Take a fresh export with --export.\n"
}

test "a colleague's rule stops the run, and a fresh export lets another keep it" {
  with_base(() => {
    Peers.mishaps[1] = :edit_before(Edit { on_top: incident() })
    run = reorder_from_base()
    expect run.exit_code == 4 and run.stderr == fresh_export_text()
    expect run.stdout.ends_with(incident_line) and differences_in(run) == [incident_line]
    expect Peers.rules == [incident(), web_copy(), ftp(), open_ssh(), open_web()]
    expect reorder_from_base().exit_code == 5 and Peers.writes == 2

    exported = run_command("--export")
    expect exported.stderr.contains("reorder-tmp-1")
    write_file("base.json", exported.stdout)
    write_file("rules.json", json.encode([incident()] + after_move()))
    expect reorder_from_base().exit_code == 0
    expect Peers.rules == [incident(), open_web(), ftp(), open_ssh()]
  })
}

test "whether or not the step was taken, only the colleague's rule is printed, and it stays" {
  with_base(() => {
    step = each(0..4)
    is_taken = each(false, true)
    Peers.mishaps[step] = if is_taken {
      :edit_after(Edit { on_top: incident() })
    } else {
      :edit_before(Edit { on_top: incident() })
    }

    run = reorder_from_base()
    expect run.exit_code == 4 and run.stderr == fresh_export_text()
    expect differences_in(run) == [incident_line] and Peers.writes == step + 1
    expect Peers.rules == [incident()] + lists_on_plan()[if is_taken { step + 1 } else { step }]
  })
}

test "a rule that a colleague revokes isn't put back" {
  with_base(() => {
    Peers.mishaps[1] = :edit_after(Edit { rules: [web_copy(), open_ssh()] })
    run = reorder_from_base()
    expect run.exit_code == 4 and Peers.rules == [web_copy(), open_ssh()]
    expect differences_in(run) == ["Removed ftp: allow tcp from any to any port 21\n"]
  })
}

test "if only the step's own rule differs, the error names it" {
  with_base(() => {
    Peers.mishaps[1] = :edit_before(Edit {
      rules: [web_copy(), ftp(), open_ssh(), rule("web allow tcp any any 8443")],
    })

    run = reorder_from_base()
    expect run.exit_code == 4 and run.stderr == fresh_export_text("rule web")
    expect differences_in(run).is_empty() and Peers.writes == 2
  })
}

test "it goes on from the list before the step or any later one, and stops at an earlier one" {
  with_base(() => {
    step = each(0..4)
    found = each(0..=4)
    Peers.mishaps[step] = :edit_before(Edit { rules: lists_on_plan()[found] })
    run = reorder_from_base()
    if found < step {
      expect run.exit_code == 4 and run.stderr.contains("fresh export")
      expect Peers.writes == step + 1 and Peers.rules == lists_on_plan()[found]
    } else {
      expect run.exit_code == 0 and Peers.changes == move_changes[..step] + move_changes[found..]
    }
  })
}

test "after an accepted step, it goes on from any later list, even one without that step's rule" {
  with_base(() => {
    step = each(0..4)
    found = each(0..=4)
    Peers.mishaps[step] = :edit_after(Edit { rules: lists_on_plan()[found] })
    run = reorder_from_base()
    if found > step {
      expect run.exit_code == 0 and Peers.changes == move_changes[..=step] + move_changes[found..]
    } else {
      expect run.exit_code == 4 and Peers.writes == step + 1
      expect run.stderr.contains(if found == step { "accepted the step" } else { "fresh export" })
    }
  })
}

test "someone who keeps taking the plan's steps doesn't end the run" {
  with_base(() => {
    added = List.filled_by(24, number => rule("n{number} allow udp any any 123"))
    base = before_move()
    write_file("rules.json", json.encode(base + added))
    for write in 0..12 {
      Peers.mishaps[write] = :edit_before(Edit { rules: base + added[..2 * write + 2] })
    }

    run = reorder_from_base()
    expect run.exit_code == 0 and Peers.writes == 12 and Peers.changes.is_empty()
    expect run.stdout.contains("further along the plan. Replanned, with 22 steps to go.\n")
  })
}

// ## A new default action stops any run

test "when someone else changes the default action, it stops" {
  with_firewall(() => {
    Peers.mishaps[1] = :edit_after(Edit { default: :allow })
    run = reorder()
    expect run.exit_code == 4 and run.stderr.contains("default action") and Peers.writes == 2
  })
}

test "a change of the default action stops a run that has a base too" {
  with_base(() => {
    Peers.mishaps[1] = :edit_after(Edit { default: :allow })
    run = reorder_from_base()
    expect run.exit_code == 4 and run.stderr.contains("default action") and Peers.writes == 2
  })
}

test "with a base, an edit that comes with a new default action is reported as an edit" {
  with_base(() => {
    Peers.mishaps[1] = :edit_before(Edit { on_top: incident(), default: :allow })
    run = reorder_from_base()
    expect run.exit_code == 4 and Peers.writes == 2
    expect differences_in(run) == [incident_line] and run.stderr == fresh_export_text()
  })
}
