// Reads what the company has defined: its products, its suites and the build for each role.
import unicode
import ./catalog { Catalog }
import ./sheet { Row, Sheet }
import ./software { Software }
import ./suites { Suite }

// A suite in a build has been replaced by its components.
pub data Build { role: Text, products: Frozen<Set<Software>> }

pub data Policy {
  catalog: Catalog,
  suites: List<Suite>,
  builds: Map<Text, Build>,  // The key is the role's `name_key`.
}

pub fn Policy.read(catalog_sheet: Sheet, suites_sheet: Sheet?, builds_sheet: Sheet) -> Policy {
  var policy = Policy { catalog: read_catalog(catalog_sheet), suites: [], builds: Map() }
  if suites_sheet is some(given) { policy.suites = read_suites(given, policy.catalog) }
  policy.builds = read_builds(builds_sheet, policy)
  policy
}

// The products that a row's `product` column stands for, which are several if it names a suite.
pub fn Policy.products_in(self, row: Row) -> Set<Software> {
  name = row.filled("product")
  if @catalog.products.has(name) { return Set.of([software.product(name)]) }
  suite = @suites.first_where(each => each.name == name)
    else fail row.mistake("\"{name}\" is neither a product of the catalog nor a suite")
  suite.components
}

fn read_catalog(given: Sheet) -> Catalog {
  var known = Catalog.new()
  given.each_row(["product", "name", "version"], row => {
    (product, name, version) = (row.filled("product"), row.filled("name"), row.trimmed("version"))
    known.add(product, name, version) catch e {
      fail row.mistake(match e {
        :no_words => "the name \"{name}\" has no words"
        :bad_version => "\"{version}\" isn't a version such as 6 or 6.2"
        :clashes_with(other) => "\"{name}\" could mean either \"{product}\" or \"{other}\""
      })
    }
  })

  known
}

fn read_suites(given: Sheet, known: Catalog) -> List<Suite> {
  var by_name = Map<Text, Set<Software>>()
  given.each_row(["suite", "component"], row => {
    (name, component) = (row.filled("suite"), row.filled("component"))
    if known.products.has(name) { fail row.mistake("\"{name}\" is already a product's name") }
    if not known.products.has(component) {
      fail row.mistake("\"{component}\" isn't a product of the catalog")
    }

    by_name.get_or_insert(name, Set()).add(software.product(component))
  })

  by_name.map((name, components) => Suite { name, components }).sorted_by(suite => suite.name)
}

fn read_builds(given: Sheet, policy: Policy) -> Map<Text, Build> {
  var builds = Map<Text, Build>()
  given.each_row(["role", "product"], row => {
    (role, listed) = (row.filled("role"), policy.products_in(row))
    empty = Build { role, products: Frozen.of(Set<Software>()) }
    edit build = builds.get_or_insert(unicode.name_key(role), empty)
    build.products.edit_value(products => products.add_all(listed))
  })

  builds
}
