test cut {
  "cuts 2024102", 12     => "cuts 2024102"
  "cuts 2024102", 11     => "cuts …"
  "100,000 contexts", 6  => "…"
  "100,000 contexts", 10 => "100,000 c…"
}
