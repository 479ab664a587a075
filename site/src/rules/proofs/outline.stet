part of outline

// However a node is divided, its units owe at least what it would as a whole.
proof fn one_unit_pays_least(node: Node, pooled: Set<Id>, deductible: Deductible, year: Year) {
  claim owed(fields_of(node), deductible, year) <= owed_under(node, pooled, deductible, year)

  if node is :branch(branch) {
    prove every child in branch.children {
      owed(fields_of(child), deductible, year) <= owed_under(child, pooled, deductible, year)
    } by {
      one_unit_pays_least(child, pooled, deductible, year)
    }

    joined_pay_less(branch.children, deductible, year)
  }
}

proof fn joined_pay_less(nodes: [Node], deductible: Deductible, year: Year) {
  claim owed(nodes.flat_map(node => fields_of(node)), deductible, year)
    <= nodes.sum(node => owed(fields_of(node), deductible, year))

  if nodes.size > 0 { joined_pay_less(nodes[..nodes.size - 1], deductible, year) }
}

proof fn sum_by_nodes(nodes: [Node], amount: fn(Field) -> Int) {
  claim nodes.flat_map(node => fields_of(node)).sum(amount)
    == nodes.sum(node => fields_of(node).sum(amount))

  if nodes.size > 0 { sum_by_nodes(nodes[..nodes.size - 1], amount) }
}

proof fn discount_never_costs_more(fields: [Field], discount: Percent, year: Year) {
  claim charged(fields, discount, year) <= undiscounted(fields, year)
}

proof fn gained_year_by_year(node: Node, pooled: Set<Id>, deductible: Deductible, years: [Year]) {
  claim gained_under(node, pooled, deductible, years) == years.sum(
    year => owed_under(node, pooled, deductible, year) - charged_under(node, pooled, year)
  )

  if node is :branch(branch) {
    prove every child in branch.children {
      gained_under(child, pooled, deductible, years) == years.sum(
        year => owed_under(child, pooled, deductible, year) - charged_under(child, pooled, year)
      )
    } by {
      gained_year_by_year(child, pooled, deductible, years)
    }

    sum_by_rows_or_columns(
      branch.children,
      years,
      (child, year) => owed_under(child, pooled, deductible, year)
        - charged_under(child, pooled, year),
      child => gained_under(child, pooled, deductible, years),
      year => branch.children.sum(
        child => owed_under(child, pooled, deductible, year) - charged_under(child, pooled, year)
      ),
    )
  }
}
