{"marks":[{"name":"deal.merger.example"},{"network":"198.51.100.0/24"}]}