test of_line {
  "Upper Dam total"        => :total
  "Losses carried forward" => :carried
  "Prior balance"          => :carried
  "Prior balance paid"     => :ordinary
}

test of_description {
  "Upper Dam total"          => :ordinary
  "Page total"               => :page_total
  "Total from previous page" => :carried
}
