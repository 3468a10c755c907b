// Chooses the other build that a group's machines seem to have been given. There can be thousands
// of builds and of groups, so builds are looked up by their products.
import unicode
import ./account { Machine }
import ./fractions { is_three_quarters, three_quarters_of }
import ./policy { Build }
import ./software { Difference, Software }

pub type Builds {
  // The smallest is first, and then the first by name in any case. Every tie goes to the earlier.
  all: List<Build>,
  by_product: Map<Software, List<Int>>,  // Positions in `all`.
}

pub fn Builds.new(defined: [Build]) -> Builds {
  all = defined.sorted_by(build => (build.products.size, unicode.name_key(build.role)))
  var by_product = Map<Software, List<Int>>()
  for at, build in all {
    for item in build.products { by_product.get_or_insert(item, []).push(at) }
  }

  Builds { all, by_product }
}

// A build that a group's differences lead toward. It accounts for the extras that it has, which are
// `gained`, and for the missing products that it hasn't. `at` is its position in `Builds.all`.
pub type Lead { at: Int, gained: Int, accounted: Int }

// The builds that the group's machines could point to, starting with those that account for most.
// Each accounts for three quarters of the differences, and has one of the extras.
pub fn Builds.leads(self, differences: [Difference]) -> List<Lead> {
  // A single product isn't a build. Most groups stop here, and never go through the builds.
  if differences.size < 2 { return [] }
  extras = software.with_change(differences, :extra)
  if not extras.any(item => @by_product.has(item)) { return [] }

  @accounting_for(differences, three_quarters_of(differences.size))
    .filter(lead => lead.gained > 0)
    .sorted_by(lead => -lead.accounted)
}

// How many products each build would add to one role's own, in the order of `Builds.all`.
pub type Additions { counts: List<Int> }

pub fn Builds.additions_to(self, own: Set<Software>) -> Additions {
  var counts = @overlaps(own.keys())
  for at, build in @all { counts[at] = build.products.size - counts[at] }
  Additions { counts }
}

// The lead that this role's machines point to. It's the first for which the group's extras include
// three quarters of what that build adds.
pub fn Additions.pointed_to(self, leads: [Lead]) -> Lead? {
  leads.first_where(lead => is_three_quarters(lead.gained, @counts[lead.at]))
}

// The build that a heading names. Of those that account for as many differences as the lead that
// won the vote, it's the one of which the machines lack the fewest products, all told.
pub fn Builds.best_fit(
  self,
  differences: [Difference],
  winner: Lead,
  machines: [read Machine],
) -> Build {
  rivals = @accounting_for(differences, winner.accounted).map(lead => @all[lead.at])
  if rivals is [only] { return only }

  var holders = Map<Software, Int>()
  for machine in machines {
    for item in machine.installed { holders.increment(item) }
  }

  rivals.min_by(build => {
    build.products.keys().sum(item => machines.size - (holders.get(item) else 0))
  }) else panic("the winner accounts for as many differences as itself")
}

// The builds that account for at least `needed` of the differences, in the order of `all`.
fn Builds.accounting_for(self, differences: [Difference], needed: Int) -> List<Lead> {
  missing = software.with_change(differences, :missing)
  kept = @overlaps(missing)
  var leads = List<Lead>()
  for at, gained in @overlaps(software.with_change(differences, :extra)) {
    accounted = gained + missing.size - kept[at]
    if accounted >= needed { leads.push(Lead { at, gained, accounted }) }
  }

  leads
}

// How many of these items each build has.
fn Builds.overlaps(self, items: [Software]) -> List<Int> {
  var counts = List.filled(@all.size, 0)
  for item in items {
    holders = @by_product.get(item) else continue
    for at in holders { counts[at] += 1 }
  }

  counts
}
