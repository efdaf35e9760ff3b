// Ages a tree of traffic samples into daily and monthly summaries.

fn main() -> u8 { 0 }
