// A `same` line makes each capture take more memory, and every limit still has to fit at once.
import ./caller

fn main() {
  caller.with_server(port => caller.fill_every_limit(port, "same slash\n"))
}
