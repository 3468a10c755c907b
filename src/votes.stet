// Each of a group's machines votes on what the group's differences mean, given its own build. The
// machines of a role all vote alike, so each role is only asked once about a group.
import ./account { Account }
import ./builds { Builds, Lead }
import ./fractions { is_majority }
import ./grouping { Group }
import ./software { Difference, Software }
import ./suites { Suite }
import ./versions { BuildVersions, GroupVersions, Upgrade }

// A machine casts the first of these that fits, or else no vote.
pub type Vote = upgrade(Upgrade) | other_build(Lead) | part_of_suite(name: Text)

// For each group, the vote that most of its machines cast, if there is one.
pub fn winners(
  groups: [Group],
  accounts: [Account],
  builds: Builds,
  known: [Suite],
) -> List<Vote?> {
  var polls = groups.map(group => Poll(group, builds))

  // Going role by role studies each build once, however many groups its machines are in.
  var by_role = voters_by_role(groups, accounts)
  for _, edit voters in by_role { voters.vote(edit polls, builds, known) }

  polls.map(poll => poll.winner())
}

// What a group's differences say whatever the role, and how many machines have cast each vote.
type Poll {
  group: read Group,
  versions: GroupVersions,
  leads: List<Lead>,
  votes: Map<Vote, Int> = Map(),
}

fn Poll.new(group: Group, builds: Builds) -> Poll {
  Poll { group, versions: GroupVersions(group.differences), leads: builds.leads(group.differences) }
}

fn Poll.winner(self) -> Vote? {
  for vote, count in @votes {
    if is_majority(count, @group.members.size) { return vote }
  }

  none
}

// One role's machines, and the groups in which they have yet to vote.
type Voters { build: Frozen<Set<Software>>, yet_to_vote: List<Turnout> = [] }

// How many of them are in the group at this position.
type Turnout { group: Int, machines: Int }

fn voters_by_role(groups: [Group], accounts: [Account]) -> Map<Text, Voters> {
  var by_role = Map<Text, Voters>()
  for at, group in groups {
    for member in group.members {
      machine = accounts[member.machine].machine
      edit voters = by_role.get_or_insert_by(machine.role, () => Voters { build: machine.build })
      if edit voters.yet_to_vote.last() is some(turnout) and turnout.group == at {
        turnout.machines += 1
      } else {
        voters.yet_to_vote.push(Turnout { group: at, machines: 1 })
      }
    }
  }

  by_role
}

fn Voters.vote(edit self, edit polls: List<Poll>, builds: Builds, known: [Suite]) {
  approved = BuildVersions(@build)
  @cast(edit polls, poll => some(:upgrade(try poll.versions.upgrade_from(approved))))

  // Comparing this build with every other is slow, and most roles have no need to.
  if @yet_to_vote.any(turnout => not polls[turnout.group].leads.is_empty()) {
    additions = builds.additions_to(@build)
    @cast(edit polls, poll => some(:other_build(try additions.pointed_to(poll.leads))))
  }

  whole = suites.condense(@build, known).suites
  @cast(edit polls, poll => part_of_suite(poll.group.differences, whole))
}

// Votes in each group for which `choose` has a vote, and leaves the other groups for later.
fn Voters.cast(edit self, edit polls: List<Poll>, choose: fn(Poll) -> Vote?) {
  @yet_to_vote.retain(turnout => {
    edit poll = polls[turnout.group]
    vote = choose(poll) else return true
    poll.votes.get_or_insert(vote, 0) += turnout.machines
    false
  })
}

// The differences are some, but not all, of the components of an approved suite.
fn part_of_suite(differences: [Difference], approved: [Suite]) -> Vote? {
  for suite in approved {
    is_within = differences.all(each => suite.components.has(each.software))
    if is_within and differences.size < suite.components.size { return :part_of_suite(suite.name) }
  }

  none
}
