// Why the leads alone give a row its weights.

part of stair_scan

spec fn Pair.weight_at(self, point: GridPoint) -> Int {
  @left.weight_at(point) + @right.weight_at(point)
}

spec fn weight_of_leads(leads: [Lead], point: GridPoint) -> Int {
  leads.sum(lead => lead.stair.weight_at(point))
}

spec fn weight_of_pairs(pairs: [Pair], point: GridPoint) -> Int {
  pairs.sum(pair => pair.weight_at(point))
}

spec fn have_started(leads: [Lead], pairs: [Pair], row: Int) -> Bool {
  (every lead in leads { lead.stair.first_row <= row })
    and every pair in pairs { pair.first_row <= row }
}

spec fn are_in_row(leads: [Lead], row: Int) -> Bool {
  every lead in leads {
    lead.stair.is_through(row) and lead.column == lead.stair.path.exact_column(row)
  }
}

proof fn first_parts_soonest(pairs: [Pair]) {
  require is_heap(pairs, parts_sooner)
  claim every pair in pairs { pairs[0].end <= pair.end }
}

proof fn only_leads_count(scan: StairScan, point: GridPoint) {
  require point.row >= scan.row
  require every stair in scan.waiting { stair.first_row > point.row }
  require every pair in scan.pairs.items() { pair.end > point.row }
  claim weight_of(scan.all, point) == weight_of_leads(scan.leads, point)
}
