// The rules and samples of the command's tests, and what a run prints and does for each change.
import ../examples { rule, sample }
import ../policy { Rule, Sample }

// ## The mixed change, which `with_firewall` sets up

pub fn ssh() -> Rule { rule("ssh allow tcp any 10.0.0.0/24 22") }
pub fn web() -> Rule { rule("web allow tcp any 10.0.0.5 443") }
pub fn block() -> Rule { rule("block deny any 192.0.2.0/24 any any") }
pub fn ftp() -> Rule { rule("ftp allow tcp any any 21") }
pub fn dns() -> Rule { rule("dns allow udp any any 53") }

// The change opens the website to the blocked network, and replaces ftp with dns.
pub fn old_rules() -> List<Rule> { [block(), ssh(), web(), ftp()] }
pub fn new_rules() -> List<Rule> { [web(), block(), ssh(), dns()] }

pub fn customer() -> Sample {
  Sample { ..sample("tcp 203.0.113.7 10.0.0.5 443"), name: "customer" }
}

pub fn admin() -> Sample {
  Sample { ..sample("tcp 203.0.113.7 10.0.0.9 22"), name: "admin" }
}

pub fn intruder() -> Sample {
  Sample { ..sample("tcp 192.0.2.1 10.0.0.9 22"), name: "intruder" }
}

fn visitor() -> Sample {
  Sample { ..sample("tcp 192.0.2.1 10.0.0.5 443"), name: "visitor" }
}

pub fn samples() -> List<Sample> { [customer(), admin(), intruder(), visitor()] }

pub const plan_text = """
  Sample visitor changes from deny to allow.
  Planned 6 steps.
  insert 1 reorder-tmp-1: allow tcp from any to 10.0.0.5/32 port 443 (temporary)
  insert 6 dns: allow udp from any to any port 53
  remove 5 ftp: allow tcp from any to any port 21
  remove 4 web: allow tcp from any to 10.0.0.5/32 port 443
  insert 1 web: allow tcp from any to 10.0.0.5/32 port 443
  remove 2 reorder-tmp-1: allow tcp from any to 10.0.0.5/32 port 443 (temporary)

  """

pub const planned_changes: List<Text> = [
  "insert 1 reorder-tmp-1",
  "insert 6 dns",
  "remove 5 ftp",
  "remove 4 web",
  "insert 1 web",
  "remove 2 reorder-tmp-1",
]

// ## The move of web to the top, which `with_move` sets up

// Each of these rules allows one port from anywhere. The only sample needs ssh.
pub fn open_ssh() -> Rule { rule("ssh allow tcp any any 22") }
pub fn open_web() -> Rule { rule("web allow tcp any any 443") }

pub fn web_copy() -> Rule { Rule { ..open_web(), name: "reorder-tmp-1" } }

pub fn before_move() -> List<Rule> { [ftp(), open_ssh(), open_web()] }
pub fn halfway_through_move() -> List<Rule> { [web_copy(), ftp(), open_ssh()] }
pub fn after_move() -> List<Rule> { [open_web(), ftp(), open_ssh()] }

// The list after each number of steps.
pub fn lists_on_plan() -> List<List<Rule>> {
  [
    before_move(),
    [web_copy(), ftp(), open_ssh(), open_web()],
    halfway_through_move(),
    [open_web(), web_copy(), ftp(), open_ssh()],
    after_move(),
  ]
}

pub const move_lines: List<Text> = [
  "insert 1 reorder-tmp-1: allow tcp from any to any port 443 (temporary)\n",
  "remove 4 web: allow tcp from any to any port 443\n",
  "insert 1 web: allow tcp from any to any port 443\n",
  "remove 2 reorder-tmp-1: allow tcp from any to any port 443 (temporary)\n",
]

pub const move_changes: List<Text> = [
  "insert 1 reorder-tmp-1",
  "remove 4 web",
  "insert 1 web",
  "remove 2 reorder-tmp-1",
]

pub type StepNumber = Int where 0 <= it <= 3

// ## A colleague's rules

pub fn incident() -> Rule { rule("incident deny any 198.51.100.9 any any") }

pub const incident_line = "Added incident: deny any from 198.51.100.9/32 to any\n"

pub fn admin_block() -> Rule { rule("incident deny any 203.0.113.7 any any") }
